# Reviews

## 2027-01-07, after throwing was added

### Bug: the cook serves lunch while she's somewhere else

    printf '%s\n' 'go inn' 'cast cook as hero' lunch 'look cook' lunch 'look cook' | tmp/main

- **The right answer:** a lunch without the cook in it. She's in the wood from 12:20 to 12:50, four
  roads from the inn. SPEC.md and rule 4 of NOTES.md say that nobody is in two places at once.
- **What it did:** the second lunch says "The cook gives you a nod." The LOOK just before it and the
  one just after both say "The cook (cast as the Hero) is in the wood."
- The fifth lunch has "the cook simply brings the pot" wherever she is, and the seventh has "The
  cook has sent out for more kingdom."
- It also happens when you've taken her away yourself, so that she seems to have come back. After
  `go inn`, `carry cook`, `go tower`, `drop cook`, `distract cook`, `lunch` and `lunch`, she nods to
  you at the inn while she's distracted at the tower.

Only the words are wrong. Her place, the casts and the credits are right.

### For the owner to decide

The first two are gaps that NOTES.md and README.md name, and each can cost a scene. Both cases begin
with these lines, which leave nobody free to play the Blade:

    go inn, carry baguette, go pond, carry sword, befriend goose, go wood, carry hedgehog,
    go tower, carry mop

1. **A throw is a turn slower than a DROP at the same place.** Add `wait` four times and
   `throw mop south`. The mop lands in the wood in the turn from 1:50, and Scene III is dropped. Add
   `go wood`, `wait` three times and `drop mop` instead, and the mop is put in the wood in that same
   turn, gets to the pond and plays. The ticket says that the narrator can use them "as after any
   DROP". This is the open question in NOTES.md, and HELP mentions the delay.
2. **Nobody stands by behind a friend whom you chose.** Add `cast goose as hero`, `nap` three times,
   `go bridge`, `wait`, `distract goat`, `go cave`, `nap`, `wait` five times and `dismiss goose`.
   Scene VII is dropped for too few players: the goose is needed as the Blade, and the ostrich was
   never called from the inn. With `wait` in place of the CAST, the scene is played.
3. **RELEASE ends a friendship, even with someone in your arms.** After `go pond`, `befriend goose`,
   `carry goose` and `release goose`, you're still carrying the goose, and it takes another pie to
   be friends again. A player may have meant DROP. HELP doesn't list the word.

### What was tried, and found right
- The 19 given transcripts, one of them as turns.jsonl changes it.
- 4,000 random days against a separate model that casts by brute force, with about 4,000 throws and
  250 dropped scenes. They compared everyone's place and label after each command, each throw's
  reply or refusal, the latest forecast with what waiting brings, and the parts in the credits.
- About forty odd or misleading lines, half of them about throwing. None threw the wrong one or the
  wrong way.
- No input, CR LF, a byte-order mark, bytes that aren't text, no final newline, a line of 100 MB,
  20,000 lines, and the program piped into itself. Each reached the ballad, and the longest line
  took under a second.

## 2027-01-07, a second look, at the printed words and the terminal

The program hasn't changed since the review above, so its bug and its three questions still stand.

### Bug, a small one: the Rescue calls you "them"

    printf '%s\n' nap nap nap nap nap nap nap 'go tower' perform | tmp/main

- **The right answer:** "the two of you", or words that fit any Hero. The sentence is about you.
- **What it did:** "You scaled the tower where the prince was languishing, and the two of them rode
  into the sunset on the ostrich, as far as the backcloth."

Everyone who plays the epic exactly as written sees it. The cast, ballad and credits are right.

### For the owner to decide

1. **A friend's distraction is hidden.** After `befriend ostrich`, `cast ostrich as hero`, `nap`,
   `go wood` and `distract ostrich`, she's on the stage and can't play until 1:50. But `look hero`
   says "the ostrich (your friend), the squire (cast as the Hero)" and "Your choice is the ostrich."
   Only the reply to DISTRACT gave the time, and nothing that you can look at says why she's passed
   over. She looks ready to play, as a resigned friend did before the last ticket.
2. **Some lines that may be questions set you walking.** As the first line of the day, `find crown`
   or `castle?` walks you three roads, and Scene I is played without you. `where crown` takes no
   time. FIND and a place's name alone aren't in HELP, README.md or NOTES.md, and there's no undo.

### What was tried, and found right
- 3,000 random days, reading the printed text alone, with about 27,000 scenes and 169 drops.
  - The cast that the news leads you to expect matched PLOT, the labels, the story and the verse.
  - So did the resignations, the percentage, who was "last seen" in a part, the toast, your own
    verse, your choices in INVENTORY, and the order in LOOK PART.
  - Each entrance and exit that you stayed to see was reported, and no line was over 78 columns.
  - Looking never changed the ending, and QUIT gave the same ending as napping all day.
- A rule that README.md says is only tested: if you only wait, the best cast that could be had
  plays. It held for 5,436 NAPs and PERFORMs against brute force. In 254 of them, the best cast had
  someone who was still distracted.
- Two of README.md's challenges can be met: the epic exactly as written, and marrying the hedgehog
  to the turnip.
- A real terminal, with Ctrl-D, Ctrl-C, an arrow key and pasted lines. A pipe that's fed half a line
  at a time, blocking or not. Each prompt came before the program waited.
- A closed input, a folder as input, a full disk as output, and a stray argument. Each got a message
  on standard error.
