#!/bin/sh
# Plays whole days through the built program, $PROGRAM.
set -e

expect_text() {
  tr -s ' \n' ' ' < out | grep -qF -- "$1" || { echo "expected '$1' in:"; tail -n 80 out; exit 1; }
}

# The example in README.md.
printf 'carry ostrich\nlunch\nquit\n' | "$PROGRAM" > out
expect_text "[11:30, at the racecourse. Scene I is here at 12:00.] You pick up the ostrich. You \
both feel that it works better this way round. The narrator's pencil scratches: the Hero passes \
from the ostrich to the squire. [11:40, at the racecourse. Scene I is here at 12:00.] You set off \
for the inn with the ostrich. You have leek soup and a heel of bread, and nobody asks you to save \
anything. (You now have three pies, for making friends.) === 12:00 Scene I, The Great Race === A \
herald brings word, with a fanfare. The squire mounted the goat and thundered round the course, \
finishing first in a field of one."
expect_text 'You carried the ostrich'

# A hero who turns up for everything.
printf '%s\n' perform 'go wood' perform 'go pond' perform nap 'go bridge' perform 'go inn' perform \
  'go cave' perform 'go tower' perform 'go castle' perform | "$PROGRAM" > out
expect_text 'So did the whole thing.'
expect_text 'You the Hero (I, II, III, V, VI, VII, VIII, IX)'

# A thief who takes everything that can be brandished.
printf '%s\n' 'go inn' 'take baguette' 'go pond' 'take sword' 'befriend goose' 'go wood' \
  'take hedgehog' 'go tower' 'take mop' nap | "$PROGRAM" > out
expect_text 'Scene III, The Gift: DROPPED'
expect_text 'The Blade of Destiny has to be brandished'
expect_text 'Scenes dropped The Gift (III) and The Battle (VII)'

# EXIT and Q leave the day running, for QUIT or the end of the input to finish.
printf '%s\n' 'go cave' exit q w 'Quit!' | "$PROGRAM" > out
expect_text 'the ballad, QUIT. [11:50, in the cave. Scene I is at the racecourse at 12:00.] You set off for the tower.'
expect_text '[12:00, at the tower. Scene II is in the wood at 1:00.] You take the rest of the day off.'

printf '%s\n' 'befriend ostrich' 'distract squire' 'distract goat' 'distract goose' \
  'distract cook' 'go wood' 'distract hedgehog' 'EXIT!' | "$PROGRAM" > out
expect_text 'the ballad, QUIT. [12:50, in the wood. Scene II is here at 1:00.] You take the rest of the day off.'
expect_text 'Scenes dropped The Prophecy (II)'

# The casting example in README.md.
printf '%s\n' 'go wood' 'cast hedgehog as hero' 'go market' 'Cast the turnip as the Fair Captive.' \
  'look at the fair captive' inventory quit | "$PROGRAM" > out
expect_text 'the troll and the dragon. Your choice is the turnip.'
expect_text 'You have cast the hedgehog as the Hero and the turnip as the Fair Captive.'
expect_text 'The hedgehog and the turnip were wed'
expect_text 'You cast the hedgehog and the turnip'

# A CAST and a LOOK PART of 10 MB each.
{
  printf 'cast squire as '
  yes hero | head -c 10000000 | tr '\n' ' '
  printf '\nlook '
  yes hero | head -c 10000000 | tr '\n' ' '
  echo
} | "$PROGRAM" > out
expect_text 'Say CAST NAME AS PART.'
expect_text 'In line for the Hero:'

# The throwing example in README.md, and then a THROW of 10 MB.
{
  printf '%s\n' 'go market' 'carry turnip' 'Throw the turnip north!' 'look turnip'
  printf 'throw turnip '
  yes north | head -c 10000000 | tr '\n' ' '
  echo
} | "$PROGRAM" > out
expect_text 'You throw the turnip north. There is a distant complaint from the castle.'
expect_text 'The turnip is at the castle.'
expect_text 'Say THROW NAME NORTH, EAST, SOUTH or WEST.'

# Asking about a place, and then a FIND of 10 MB, leave you where you were.
{
  printf '%s\n' 'castle?'
  printf 'find '
  yes crown | head -c 10000000 | tr '\n' ' '
  echo
} | "$PROGRAM" > out
expect_text 'To walk there, say GO PLACE. MAP shows where it is. [11:30, at the racecourse.'
expect_text 'The crown is at the castle. Able to play: the Diadem of Ages. [11:30, at the racecourse.'

# Bytes that aren't text, a line of 20 MB, and a great many lines.
{
  printf '\377\376\033[2J\000\n'
  yes 'take the goose' | head -c 20000000 | tr '\n' ' '
  echo
  yes xyzzy | head -n 100000
} | "$PROGRAM" > out
expect_text 'THE END'
