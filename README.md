# The Quest Goes On Regardless

You are the Hero, and you've just fallen off a racing ostrich. The narrator has nine scenes to get
through by eight o'clock, and will cast them from whoever is left. You can befriend, distract or
carry off any of the twenty creatures and props, play your part after all, or go to lunch. News of
the epic reaches you wherever you are, and a ballad at the end says who really did what.

## Playing

    stet build
    tmp/main

Type one command on each line. `help` lists them, and these are enough to start: `look`, `map`,
`go pond`, `lunch`, `befriend goose`, `distract wizard`, `carry sword`, `perform`, `nap`, `quit`.

    > carry ostrich

    You pick up the ostrich. You both feel that it works better this way round.

    The narrator's pencil scratches: the Hero passes from the ostrich to the
    squire.

There's no luck in it, so a list of commands always plays the same day:

    printf 'carry ostrich\nlunch\nquit\n' | tmp/main

You could try to get the epic performed exactly as written, to see how many scenes you can get
dropped, or to marry the hedgehog to the turnip.

## What's proved

These hold for every turn, whatever you do in it (src/narrator.stet):

- You only move, or offer to play the Hero, by your own action, and you're only cast if you offered.
- Whoever you carry or befriend stays yours until you let them go, and the narrator never cuts a
  distraction short. None of them moves, except by walking with you.
- Everyone in a scene is free, on its stage, and listed in src/plot.stet as able to play their
  role. Nobody has two roles in it.
- Every creature and prop has one place, and travels at most one road in a turn.
- In order of billing, each role goes to the best performer who leaves the rest possible to fill.
  A scene is dropped only if no cast is possible when its curtain rises.
- Each scene is played or dropped on its hour, and its record never changes afterward.

The credits that are worked out for each performer are exactly the parts and scenes in that record
(src/credits.stet).

## What's only tested

- That your typing becomes the right actions.
- That a cast which you leave alone walks to the stage in time, and who resigns.
- All the printed words. Random days check that every scene, drop and recast is reported, that each
  scene's verse names its cast and nobody else, and that the printed credits match the record.
