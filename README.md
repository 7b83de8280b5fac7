# The Quest Goes On Regardless

This is a text game for people who love derailing stories. You are the Hero of an epic, and you've
just fallen off a racing ostrich. The narrator still has nine scenes to get through by eight
o'clock, and will cast them from whoever is left among twenty creatures and props.

You can play your part after all, carry off the other players, or go to lunch. News of the epic
reaches you wherever you are, and a ballad at the end says who really did what. There's no way to
lose. You could try to get the epic performed exactly as written, to see how many scenes you can get
dropped, or to marry the hedgehog to the turnip.

## Your first day

Build the game with the Stet compiler, and start it:

    stet build
    tmp/main

After the opening, the game waits under a line in brackets, which gives the time, where you are and
the next scene. Type one command on each line. In this example, you type `carry ostrich` and then
`lunch`:

    [11:30, at the racecourse. Scene I is here at 12:00.]
    carry ostrich

    You pick up the ostrich. You both feel that it works better this way round.

    The narrator's pencil scratches: the Hero passes from the ostrich to the
    squire.

    [11:40, at the racecourse. Scene I is here at 12:00.]
    lunch

    You set off for the inn with the ostrich.

    You have leek soup and a heel of bread, and nobody asks you to save anything.
    (You now have three pies, for making friends.)

    === 12:00  Scene I, The Great Race ===

    A herald brings word, with a fanfare.

    The squire mounted the goat and thundered round the course, finishing first in
    a field of one.

The reviews follow, and then the notice of the next scene. Play on until eight, or type `quit` to go
straight to the ballad and the credits. There's no luck in the game, so the same commands always
play the same day. This plays the day above to its end:

    printf 'carry ostrich\nlunch\nquit\n' | tmp/main

## What you can do

The day starts at 11:30 and passes in turns of ten minutes. There's a scene on each hour from noon
until eight. Anything that you do to someone takes one turn. Looking and talking take no time, and
nor does a line that's refused or not understood.

| Type | What happens |
|-|-|
| `look`, `map`, `who` | You see what's here, where the roads go, and where everyone is. |
| `plot`, `inventory` | You see how the epic is getting on, and what you have. |
| `look goose`, `talk goose` | You learn what the goose can play, or what it has to say. |
| `go pond`, `north` | You walk there, which takes a turn for each road. |
| `lunch` | You walk to the inn and eat for half an hour. You leave with three pies. |
| `carry sword` | You pick it up, and it can't play until you `drop` it. |
| `befriend goose` | It costs you a pie. The goose refuses roles until you `dismiss` it. |
| `distract wizard` | He stays put, and can't play for ninety minutes. |
| `perform` | If you're where the next scene is set, you wait for it and play the Hero. |
| `wait`, `nap` | You let one turn pass, or all the time until the next scene. |
| `help` | The game lists its commands. |
| `quit` | The day plays out while you stand still and keep hold of everything. |

You start with one pie. A friend follows you if it's a creature, and stays where it is if it's a
prop. Your arms hold four small things, two people or one dragon.

You only walk if you say `go`, `walk`, `run`, `visit` or `wander`, give a direction, or ask for
lunch. A place's name by itself gets a hint, and `find crown`, like `where crown`, just says where
the crown is. But a command with a question mark is still a command, so `go castle?` and `north?`
set you walking. The end of the input counts as `quit`, and nothing is saved.

## How the narrator copes

Each scene has a place, which is its stage, and a few parts. The parts are listed with the most
important first, and that order is called their *billing*. After each of your turns, the narrator
gives each part in the next scene to the best creature or prop who is able to play it, free, and
near enough. They then walk one road toward the stage. You *hold* anyone who's in your arms, your
friend or distracted, and someone whom you hold isn't free.

A scene is *short* if its parts can't all be filled. The narrator then sends *stand-bys* to the
stage for as many parts as can be filled, in case someone comes free. You're also given a *forecast*
of whether the scene will be dropped or saved if you only wait. A scene that's still short when its
curtain rises, on the hour, is dropped.

Anyone who plays a part that wasn't written for them is an *understudy*. The original cast have
their pride, so those who play their own parts beside an understudy resign for good, and go to
lunch. You and the ostrich never resign.

## Casting it yourself

`cast NAME as PART` takes a turn, and makes someone your *choice* for a part. The parts are hero,
steed, mentor, lady, blade, beast, captive, keeper and diadem, and their full titles work too. This
day ends with the hedgehog marrying the turnip:

    printf '%s\n' 'go wood' 'cast hedgehog as hero' 'go market' 'cast turnip as captive' | tmp/main

Whoever you choose has to be here, be able to play the part and not have resigned, and a scene to
come has to have the part. You can choose someone who's carried or distracted, but they don't play
until they're free. The choice lasts all day, unless you choose someone else for the part, or
another part for them. It doesn't stop them from being an understudy.

If you `perform`, you're the Hero. Then, in order of billing, each of your choices who's free and
near enough gets their part, unless the scene couldn't then be cast. The narrator fills the rest,
and casts a choice who hasn't got their part like anyone else. Stand-bys cover as many parts as they
can, and then favor your choices in order of billing.

A friend will play the part that you chose for them, and no other. The narrator never moves a
friend, so they count only while they're at the stage. While they're there, nobody is called in case
you dismiss them, even if that costs the scene. A friend who resigns stays your friend, and plays no
more.

`look PART` shows who's in line for a part, with your choice first, and `inventory` lists your
choices. The credits list everyone that you ever chose, befriended, distracted or carried.

## Throwing

`throw NAME north` takes a turn, and puts someone down one road away while you stay where you are.
East, south and west work too, as do their first letters. This sends the turnip to the castle:

    printf '%s\n' 'go market' 'carry turnip' 'throw turnip north' | tmp/main

You can only throw something small that you're carrying, and only where there's a road. You can't
throw a creature who's your friend, as they would only follow you back. A friend, a choice or
someone distracted is still that when they land.

The narrator can cast them at once, so you can throw someone onto the stage as the curtain rises.
But the throw is their one road for that turn. If they land anywhere else, they can't set out until
the next turn, even if that costs the scene.

## What's proved

Stet's compiler proves the promises below for every possible day, when you run `stet prove`.

The proofs are about what happens in the game. They don't cover the words that are printed, or how a
line is read, beyond which lines may quit, move you or end a friendship. They take as given the map,
the times of the curtains, and the facts about each scene, part and actor in src/plot.stet and
src/troupe.stet. They don't show that the program never panics.

### In every turn

These are the claims of `take_turn` in src/narrator.stet, in the same order.

1. **Your action**
   - It's refused only if it isn't allowed, and then nothing changes.
   - Otherwise it takes one turn, and nothing else changes your place, your pies, your offer to play
     the Hero, or whom you carry, befriend, distract or choose. So whoever you carry or befriend
     stays yours until you let them go, a distraction runs its full ninety minutes, and a throw
     changes nothing of yours but that the one you threw has left your arms.
2. **Where everyone is**
   - Everyone has one place, and travels at most one road.
   - Those you carry, and creatures who are your friends, are where you are. Anyone else whom you
     hold doesn't move, unless you throw them.
   - Whoever you throw ends the turn one road away, in the direction that you gave. The throw holds
     them up for that turn alone.
3. **The next scene**
   - If it can be cast as things stand, its best cast walks toward the stage. If it's short, only
     those who could play in it do. Either way, that includes each of your choices who's free and
     near enough to play their part in it, unless you've taken that part. Those who have resigned
     walk to lunch, unless you've held them since. The narrator moves nobody else, and nobody in the
     turn in which you throw them.
   - The narrator never loses it. If a cast could reach the stage in time once you have acted,
     counting those whose distractions will wear off, then one still can after the turn. So if you
     only wait, that scene is played.
   - The forecast that's worked out for it comes true if you only wait. Waiting never changes it.
4. **The curtain**
   - The best fair cast plays. A cast is fair if nobody has two roles, and everyone is on the stage,
     free, and listed in src/plot.stet as able to play their role. A friend counts as free only for
     the part that you chose for them. You're the Hero if you offered and are there. Each of your
     choices who's free and there has their part, unless you do, or it would cost the scene or a
     higher-billed choice. Then, in order of billing, each other role goes to the best performer
     there who leaves the rest possible to fill. A scene is dropped only if no cast is fair, and the
     reason that's recorded is true.
   - Exactly those who played their own part beside an understudy resign, apart from you and the
     ostrich, and they never come back.

### All day

You're only ever in a scene that you offered to be in, and nobody is your choice for two parts. Each
scene is played or dropped on its hour, and its record never changes afterward. No turn is taken
after the day ends (src/narrator.stet and src/world.stet).

The credits that are worked out for each performer are exactly the parts and scenes in the record,
once each (src/credits.stet).

### For every line that you type

Once a line has been read as a command, you do nothing but the kind of thing that it asks for. It
acts only on the one that it names, and only in the direction or part that it gives. `perform` only
offers you for the next scene. A line that isn't understood changes nothing (src/game.stet).

A line whose one word is `quit` finishes the day, and no other line takes more than seventy minutes.
A line leaves you where you were unless it begins with one of the five verbs for walking, is a
direction, or asks for lunch, once small words such as "to" are passed over. You keep all your
friends unless the line has the word `dismiss` or `send`.

## What's only tested

`stet test --scripts` checks the rest on examples and on days that are played at random. Some tests
compare the game with a *model*, which is a slow and simple version of a rule.

**Reading your typing.** Splitting a line into words, which ignores capitals, punctuation and words
such as "please", is only tested, and so is turning those words into the right command. Brief lines
of a verb and its small words are all checked against a list of those that may carry, drop,
befriend, dismiss, distract, throw, cast, perform or quit.

**Carrying out a command.** Random days are compared with a model to check that a command is carried
out at all, how many turns it takes, and which way it walks. Examples check which reason you're
given when a command such as `cast` or `throw` is refused.

**Whom the narrator sends.** It's proved that the best of those on the stage play. It's only tested
that, if you just wait, they're the best who could have been had, counting those who come free and
putting your choices first. Just who stands by for a short scene is compared with a model, on
generated lists of players. Those lists and random days also check that the stand-bys are enough if
you later let someone go, or turn up yourself. The exception is a friend who's at the stage for
their part, since nobody else is called for it in case you dismiss them.

**What you're told.** None of the printed words are proved, but the tests check these:

- You're told the forecast, in the right words and whenever it changes. After each turn of a random
  day, the latest news and `plot` are compared with what happens if you wait.
- Each scene's story and verse say who did what. They're checked against a hand-written list of
  deeds, for every cast that's able to play it, and none that you're in may call you "them".
- On random days, every scene, drop, recast and resignation is reported, as is each entrance and
  exit that you stay to see, apart from a throw. The cast lists, the ballad's toast and the credits
  match what happened, including whom you befriended, distracted, carried and cast.
- On random days, each view that describes someone who's distracted says until when, and the cook
  only serves lunch if she's at the inn as you sit down.

## Finding your way around the code

A line goes from src/commands.stet, which reads it, to src/game.stet, which spends turns on it. In
each turn, src/world.stet takes your action, and src/narrator.stet moves those whom
src/callsheet.stet calls. Then src/replies.stet and src/news.stet say what happened.

A module's tests are in the .tests file beside it, and tests that type whole commands are in
src/game.tests and, by topic, in src/game/. Their helpers are in plays.tests, typing.tests and
wording.tests. NOTES.md has the rules that a change has to keep, and .ci/run has the checks.
