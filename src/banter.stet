// How each actor takes to being talked to, befriended, distracted and carried off, and what's
// served at each of the day's lunches.
import ./troupe { Actor }

pub table chat(actor: Actor) -> Str {
  :ostrich     => "The ostrich looks at you with no memory of having met, and a hunger for fame."
  :squire      => "\"I know all your lines,\" says the squire. \"Not that I was hoping. Sorry.\""
  :goat        => "The goat hears you out, and then eats the part of your cloak that you were gesturing with."
  :wizard      => "\"I knew you'd say that,\" says the wizard, who has said it to everyone since 1140."
  :hedgehog    => "The hedgehog indicates that there are no small parts."
  :naiad       => "\"It's mostly arm work,\" says the naiad, \"but I'd like to direct.\""
  :goose       => "The goose makes it clear that it knows where you live."
  :cook        => "\"Anyone will be your friend for a pie,\" says the cook. \"I've seen it work on a bucket.\""
  :troll       => "\"They never ask how I am,\" says the troll. \"That's the real riddle.\""
  :dragon      => "\"I've been slain by all the greats,\" says the dragon. \"You fall very nicely yourself.\""
  :prince      => "\"I'm told I get carried off at three,\" says the prince. \"Is that you?\""
  :owl         => "\"Who?\" says the owl. After this morning, it's a fair question."
  :sword       => "The sword sings a little. It only knows the one about blood."
  :crown       => "The crown does not speak to anyone who has been on the ground."
  :baguette    => "The baguette is crusty at first, but you sense a softness underneath."
  :bucket      => "The bucket agrees with you, slightly later and lower."
  :turnip      => "You tell the turnip everything. It's the best talk you've had in years."
  :mop         => "The mop has seen what epics leave on the floor, and has no illusions."
  :wheelbarrow => "The wheelbarrow squeaks. It only needs someone to give it a push."
  :scarecrow   => "The scarecrow is outstanding in its field, and is waiting for you to say so."
}

pub table befriended(actor: Actor) -> Str {
  :ostrich     => "The pie goes down the ostrich's neck, visibly, for some time. All is forgiven."
  :squire      => "Nobody has ever brought the squire anything. He has to look at the horizon for a bit."
  :goat        => "The goat eats the dish, and is so moved that it then eats the pie."
  :wizard      => "The wizard did not foresee the pie. It's his first nice surprise in centuries."
  :hedgehog    => "The hedgehog walks into the pie, and comes out of the other side devoted to you."
  :naiad       => "The naiad has never had dry pastry before. \"Oh, it's meant to be like this?\""
  :goose       => "The goose takes the pie as tribute, and moves your name to the other list."
  :cook        => "You give the cook one of her own pies. She's always wondered what they were like."
  :troll       => "\"What's round, and has gravy in, and is for me?\" says the troll, and weeps."
  :dragon      => "The dragon warms the pie with a small sigh, and gives you half."
  :prince      => "The prince declares the pie open, and offers you Shropshire."
  :owl         => "\"Who, me?\" says the owl, doubling its vocabulary."
  :sword       => "You let the sword cut the pie. It had no idea that work could be like this."
  :crown       => "You set the crown on the pie. It has never had a head so sensible."
  :baguette    => "You introduce the baguette to a pie. They turn out to be cousins."
  :bucket      => "You put a pie in the bucket. For the first time, it feels fulfilled."
  :turnip      => "You show the turnip a pie, and promise that it will never come to that."
  :mop         => "You eat a pie near the mop without dropping a crumb. It has never felt so respected."
  :wheelbarrow => "You give the wheelbarrow a pie to carry. It's the first light work it has been offered."
  :scarecrow   => "You tuck a pie into the scarecrow's chest, where the heart goes."
}

pub table distracted(actor: Actor) -> Str {
  :ostrich     => "You show the ostrich a shiny button. Everything else leaves her mind."
  :squire      => "You ask the squire what he wants out of life."
  :goat        => "You point out something that the goat isn't allowed to stand on."
  :wizard      => "You ask the wizard how the magic system works."
  :hedgehog    => "You introduce the hedgehog to a hairbrush. It's love."
  :naiad       => "You ask the naiad if this is really a sound basis for choosing heroes."
  :goose       => "You show the goose its reflection. There can be only one."
  :cook        => "You ask the cook if she can smell burning."
  :troll       => "You ask the troll what you've got in your pocket."
  :dragon      => "You ask the dragon about his early career."
  :prince      => "You ask the prince how exactly he's related to the queen."
  :owl         => "You walk round the owl twice. It follows you with its head, and has to unwind."
  :sword       => "You tell the sword about openings in plowshares."
  :crown       => "You whisper \"republic\" to the crown, and it goes all to pieces."
  :baguette    => "You speak to the baguette of Paris."
  :bucket      => "You ask the bucket if it's half full or half empty."
  :turnip      => "You give the turnip something to think about. It's a lot, for a turnip."
  :mop         => "You spill a little something, just out of the mop's reach."
  :wheelbarrow => "You turn the wheelbarrow over and spin its wheel. It believes that it's traveling."
  :scarecrow   => "You tell the scarecrow that there's a crow right behind it."
}

pub table carried(actor: Actor) -> Str {
  :ostrich     => "You pick up the ostrich. You both feel that it works better this way round."
  :squire      => "You pick up the squire. He asks if he can carry anything for you."
  :goat        => "You pick up the goat, who makes a start on your collar."
  :wizard      => "You pick up the wizard. He's nearly all hat."
  :hedgehog    => "You pick up the hedgehog, in a series of short regrets."
  :naiad       => "You pick up the naiad. Your boots begin to fill."
  :goose       => "You pick up the goose. It's the bravest thing that anyone will do today."
  :cook        => "You pick up the cook, who goes on stirring."
  :troll       => "You pick up the troll, lifting from the knees. He hasn't been held since he was gravel."
  :dragon      => "You pick up the dragon. He's mostly hot air, but it takes both arms."
  :prince      => "You pick up the prince. He goes limp, like a professional."
  :owl         => "You pick up the owl, and find very little owl inside the feathers."
  :sword       => "You pick up the sword. A choir starts, sees who it is, and stops."
  :crown       => "You pick up the crown. It says MADE IN YORE on the bottom."
  :baguette    => "You pick up the baguette, and at once look as if you're going somewhere nicer."
  :bucket      => "You pick up the bucket. It's the first thing today that has had a handle."
  :turnip      => "You pick up the turnip. It has a certain presence."
  :mop         => "You pick up the mop, and resist the urge to waltz."
  :wheelbarrow => "You pick up the wheelbarrow, missing the point of it."
  :scarecrow   => "You pick up the scarecrow, who leaves a little of itself behind."
}

// Describes the day's nth lunch, counting from 1.
pub fn lunch(number: Int, is_cook_in: Bool) -> Text {
  match number {
    1 => "You have leek soup and a heel of bread, and nobody asks you to save anything."
    2 if is_cook_in => "You have a second lunch: a chop, with greens. The cook gives you a nod."
    2 => "You have a second lunch: a chop, with greens. You find it under a plate, with a note."
    3 => "Your third lunch is eel. You are getting into your stride."
    4 => "Your fourth lunch is a whole cheese. This, you feel, is the real quest."
    5 if is_cook_in => "For your fifth lunch, the cook simply brings the pot."
    5 => "For your fifth lunch, you simply fetch the pot."
    6 => "A small crowd has gathered for your sixth lunch. Some have left the epic to see it."
    _ if is_cook_in => "You have lunch number {number}. The cook has sent out for more kingdom."
    else => "You have lunch number {number}. The inn has sent out for more kingdom."
  }
}
