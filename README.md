# The Quest Goes On Regardless

You are the Hero, and you've just fallen off a racing ostrich. The narrator has nine scenes to get
through by eight o'clock, and will cast them from whoever is left. You can befriend, distract or
carry off any of the twenty creatures and props, cast them yourself, play your part after all, or go
to lunch. News of the epic reaches you wherever you are, and a ballad at the end says who really did
what.

## Playing

    stet build
    tmp/main

Type one command on each line. `help` lists them, and these are enough to start: `look`, `map`,
`go pond`, `lunch`, `befriend goose`, `distract wizard`, `carry sword`, `perform`, `nap`, `quit`.

    > carry ostrich

    You pick up the ostrich. You both feel that it works better this way round.

    The narrator's pencil scratches: the Hero passes from the ostrich to the
    squire.

You only walk if you say `go`, `walk`, `run`, `visit` or `wander`, give a direction, or ask for
lunch. A place by itself gets a hint, and `find crown`, like `where crown`, just says where it is.
But a command with a question mark is still a command, so `go castle?` and `north?` set you walking.

There's no luck in it, so a list of commands always plays the same day:

    printf 'carry ostrich\nlunch\nquit\n' | tmp/main

You could try to get the epic performed exactly as written, to see how many scenes you can get
dropped, or to marry the hedgehog to the turnip.

## Casting it yourself

    printf '%s\n' 'go wood' 'cast hedgehog as hero' 'go market' 'cast turnip as captive' | tmp/main

`cast NAME as PART` takes a turn, and makes someone your choice for a part. The parts are hero,
steed, mentor, lady, blade, beast, captive, keeper and diadem, and their full titles work too. They
have to be here and able to play it, and not have resigned, and a scene to come has to have the
part. The choice lasts all day, unless you choose someone else for the part, or another part for
them. `cast` alone still means `who`.

- If you `perform`, you're the Hero. Then, in order of billing, each of your choices who's free and
  near enough gets their part, unless the scene couldn't then be cast. The narrator fills the rest,
  and casts a choice who hasn't got their part like anyone else.
- Stand-bys for a scene that's short cover as many parts as they can, and then favor your choices.
- You can choose someone who's carried or distracted, but they don't play until they're free.
- A friend plays the part that you chose for them, and no other. The narrator never moves a friend,
  so they count only while they're at the stage. One who resigns stays your friend, and plays no
  more.
- A friend who's at the stage covers their part. Nobody is called in case you dismiss them, even if
  that costs the scene.
- A choice is an understudy unless the part was written for them, so the original cast may resign.

`look PART` shows who's in line for a part, with your choice first. `inventory` lists your choices,
and the credits list everyone that you ever chose.

## Throwing

    printf '%s\n' 'go market' 'carry turnip' 'throw turnip north' | tmp/main

`throw NAME north` is `drop`, one road away, and takes a turn. East, south and west work too, as do
their first letters. You stay where you are. You have to be carrying them, they have to take up just
one unit of your arms, they can't be a friend with legs, and there has to be a road that way.

- A friend, a choice or someone distracted is still that when they land.
- The narrator can cast them at once, so you can throw someone onto the stage as the curtain rises.
- Nobody travels faster than you do, so the throw is their one road for that turn. If they're cast
  and land short of the stage, they set out in the next, even if that costs the scene.

## What's proved

The proofs are about what happens in the game. They don't cover the words that are printed, or how a
line is read, beyond which lines may quit, move you or end a friendship. They take as given the map,
the times of the curtains, and the facts about each scene, part and actor in src/plot.stet and
src/troupe.stet. They don't show that the program never panics.

Below, you "hold" anyone who's in your arms, your friend or distracted, and a scene is "short" if
its parts can't all be filled. These are true of every turn, whatever you do in it (`take_turn`, in
src/narrator.stet):

- You take one action, and nothing else changes your place, your pies, whom you carry, befriend,
  distract or choose, or your offer to play the Hero. An action is refused only if it isn't allowed,
  and then nothing changes. Nobody is your choice for two parts.
- You're only ever in a scene that you offered to be in.
- Whoever you carry or befriend stays yours until you let them go, and a distraction runs its full
  ninety minutes. Those you carry, and friends with legs, are always where you are. Anyone else whom
  you hold doesn't move, unless you throw them.
- After a turn in which you throw someone, they're one road away in the direction that you gave, and
  nobody else has left your arms. You haven't moved, and every friendship, distraction and choice is
  as it was.
- Everyone in a scene is free, on its stage, and listed in src/plot.stet as able to play their
  role. Nobody has two roles in it. A friend counts as free only for the part that you chose for
  them, and is never moved to play it.
- Everyone has one place, and travels at most one road in a turn.
- If the next scene can be cast as things stand, its best cast walks toward the stage. If it's
  short, only those who could play in it do. Either way, that includes each of your choices who's
  free and near enough to play their part in it, unless you've taken that part. Those who have
  resigned walk to lunch, unless you've held them since. The narrator moves nobody else, and nobody
  in the turn in which you throw them.
- The narrator never loses a scene. If a cast could reach the stage in time once you have acted,
  counting those whose distractions will wear off, then one still can after the turn. So if you
  only wait, that scene is played.
- The forecast that's worked out for the next scene, that it will be played or dropped, comes true
  if you only wait. Waiting never changes it.
- At the curtain, you're the Hero if you offered and are there. Each of your choices who's free and
  there has their part, unless you do, or it would cost the scene or a higher-billed choice. Then,
  in order of billing, each other role goes to the best performer there who leaves the rest possible
  to fill. A scene is dropped only if they can't all be filled, and the reason that's recorded is
  true.
- Exactly those who played their own part beside an understudy resign, apart from you and the
  ostrich, and they never come back.
- Each scene is played or dropped on its hour, and its record never changes afterward. No turn is
  taken after the day ends.

Once a line has been read as a command, you do nothing but the kind of thing that it asks for. You
meddle with, throw or cast only the one that it names, and only in the direction or part that it
gives. PERFORM only offers you for the next scene. A line that isn't understood changes nothing
(src/game.stet).

A line whose one word is QUIT finishes the day, and no other line takes more than seventy minutes.
A line leaves you where you were unless it begins with GO, WALK, RUN, VISIT or WANDER, is a
direction, or asks for lunch, once small words such as "to" are passed over. You keep all your
friends unless the line has the word DISMISS or SEND. Splitting a line into words, which ignores
capitals, punctuation and words such as "please", is only tested.

The credits that are worked out for each performer are exactly the parts and scenes in the record,
once each (src/credits.stet).

## What's only tested

- That your typing becomes the right command. Short lines of a verb and its small words are all
  checked against a list of those that may meddle, throw, cast, perform or quit.
- Which reason you're given when CAST or THROW is refused.
- That a command is carried out at all, how many turns it takes, and which way it walks. Random days
  are compared with a model.
- That if you only wait, the cast that plays is the best that could have been had, counting those
  who come free and putting your choices first. That it's the best of those on the stage is proved.
- Just who stands by for a short scene. That's compared with a model, on generated shortlists.
- That the stand-bys for a short scene are also enough if you later let someone go, or turn up
  yourself. This is tested on generated shortlists and on random days. The exception is a friend who
  is standing by for their part: nobody else is called for it in case you dismiss them.
- That you're told the forecast, in the right words and whenever it changes. After each turn of a
  random day, the latest news and PLOT are compared with what happens if you wait.
- Who is said to have done what. Each scene's story and verse are checked against a hand-written
  list of deeds, for every cast that's able to play it. None that you're in may call you "them".
- That every label of someone who's distracted says until when. Each view is read on random days.
- That the cook only serves lunch if she's at the inn as you sit down, on random days of lunching.
- The other printed words. Random days check that every scene, drop, recast and resignation is
  reported, as is each entrance and exit that you stay to see, apart from a throw. They also check
  that the billing, the toast and the credits, including whom you befriended, distracted, carried
  and cast, match what happened.
