# The Quest Goes On Regardless

You are the Hero, and you've just fallen off a racing ostrich. The narrator has nine scenes to get
through by eight o'clock, and will cast them from whoever is left. You can befriend, distract or
carry off any of the twenty creatures and props, play your part after all, or go to lunch. News of
the epic reaches you wherever you are, and a ballad at the end says who really did what.

## Playing

    stet build
    tmp/main

Type one command on each line. `help` lists them, and these are enough to start: `look`, `map`,
`go pond`, `lunch`, `befriend goose`, `distract wizard`, `carry sword`, `perform`, `nap`, `quit`.

    > carry ostrich

    You pick up the ostrich. You both feel that it works better this way round.

    The narrator's pencil scratches: the Hero passes from the ostrich to the
    squire.

There's no luck in it, so a list of commands always plays the same day:

    printf 'carry ostrich\nlunch\nquit\n' | tmp/main

You could try to get the epic performed exactly as written, to see how many scenes you can get
dropped, or to marry the hedgehog to the turnip.

## What's proved

These hold for every turn, whatever you do in it (`take_turn`, in src/narrator.stet):

- A turn holds your one action and no other. Your place, pies, holds, offer to play the Hero and
  list of deeds change by just that. It's refused only if it isn't allowed, and then nothing
  changes.
- You're only ever in a scene that you offered to be in.
- Whoever you carry or befriend stays yours until you let them go, and a distraction runs its full
  ninety minutes. Those you carry, and friends with legs, are always where you are. Anyone else whom
  you hold doesn't move.
- Everyone in a scene is free, on its stage, and listed in src/plot.stet as able to play their
  role. Nobody has two roles in it.
- Everyone has one place, and travels at most one road in a turn.
- If the next scene can be cast as things stand, its best cast walks toward the stage. If it's
  short, only those who could play in it do. Those who have resigned walk to lunch, unless you've
  held them since. The narrator moves nobody else.
- The narrator never loses a scene. If a cast could reach the stage in time once you have acted,
  counting those whose distractions will wear off, then one still can after the turn. So if you
  stand by, that scene is played.
- The forecast that's worked out for the next scene, that it will be played or dropped, comes true
  if you only wait. Waiting never changes it.
- At the curtain, in order of billing, each role goes to the best performer there who leaves the
  rest possible to fill. A scene is dropped only if they can't all be filled, and the reason that's
  recorded is true.
- Exactly those who played their own part beside an understudy resign, apart from you and the
  ostrich, and they never come back.
- Each scene is played or dropped on its hour, and its record never changes afterward. No turn is
  taken after the day ends.

A command only takes actions of the kind that it asks for, only meddles with the actor that it
names, and only offers you for the next scene. One that isn't understood changes nothing
(src/game.stet).

A line whose one word is QUIT finishes the day, and no other line takes more than seventy minutes.
Splitting a line into words, which ignores capitals, punctuation and words such as "please", is only
tested.

The credits that are worked out for each performer are exactly the parts and scenes in the record,
once each (src/credits.stet).

Apart from QUIT, the proofs begin once a line has been parsed. They stop before anything is put into
words, and take the map, the times of the curtains and the tables in src/plot.stet and
src/troupe.stet as given. They don't show that the program never panics.

## What's only tested

- That your typing becomes the right command. Short lines of a verb and its small words are all
  checked against a list of those that may meddle, perform or quit.
- That a command is carried out at all, how many turns it takes, and which way it walks. Random days
  are compared with a model.
- That if you stand by, the cast that plays is the best that could have been had, counting those who
  come free. That it's the best of those on the stage is proved.
- That the stand-bys for a short scene are also enough if you later let someone go, or turn up
  yourself. This is tested on generated shortlists and on random days.
- That you're told the forecast, in the right words and whenever it changes. After each turn of a
  random day, the latest news and PLOT are compared with what happens if you wait.
- Who is said to have done what. Each scene's story and verse are checked against a hand-written
  list of deeds, for every cast that's able to play it.
- The other printed words. Random days check that every scene, drop, recast and resignation is
  reported, as is each entrance and exit that you stay to see. They also check that the billing, the
  toast and the credits, including whom you befriended, distracted and carried, match what happened.
