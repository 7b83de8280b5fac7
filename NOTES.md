# Notes

## Rules that must always hold
1. The narrator never makes me do anything. I'm in a scene only if I asked to be, and I move only on
   a line that has a verb for walking, is a direction, or asks for lunch.
2. The narrator never undoes what I did. Whoever I've carried off, befriended or distracted stays
   that way, and where I left them. Casting someone whom I put down, threw or sent away doesn't undo
   my action.
3. A role goes only to someone who is free, able to play it, and there when the curtain rises. A
   thing may play a creature, or a creature a thing, if it's able.
4. A friend plays no part but the one that I chose for them, and is never moved to play it. They
   count as free for it unless they're carried or distracted. While they're at the stage they cover
   it, and nobody is called in case I dismiss them, even if it costs the scene.
5. Nobody is in two places at once. Nobody plays two roles in a scene, or travels faster than I do.
6. Each role that isn't taken by me or my choice goes to the best who can be had, and a scene is
   dropped only if it can't be cast.
7. Whoever I chose for a part plays it if they're free and can get there, unless I play it myself,
   or it would cost the scene or a higher-billed choice.
8. I throw only the one that I named, and only the way that I said. A throw never moves me, or ends
   a friendship, a distraction or a choice. Whoever I throw travels no further in that turn, even if
   it costs the scene.
9. The quest goes on regardless. Every scene is played or openly dropped, on time, and I hear of it
   wherever I am. After I quit, a drop is open enough if the ballad and the credits both tell of it.
10. Whatever I was last told about the next scene, that it will be dropped or that it will be saved,
    comes true if I only wait.
11. The ballad credits everyone with what they played, and nobody with anything else.
12. My day ends early only if I type QUIT, or my input ends.
13. RELEASE NAME takes no time and changes nothing. It could mean DROP or DISMISS, so it gets a hint.
14. Every label of someone who's distracted says until when.
15. Lunch mentions the cook as serving only if she's at the inn as I sit down, before anyone moves
    in that turn. She needn't be free.

## Other rules that a player would notice
These are the ones that neither SPEC.md nor README.md gives.

### What you type
- Meddling is never guessed at. It takes a set phrase, such as "pick the goose up" or "give the
  troll a pie", so "get into the wheelbarrow" and "drop the squire at the inn" do nothing. Nor does
  "act up" perform, or "run off the bridge" walk you there.
- "To the north" is a direction, so it walks. The bare name of the place where you are gets the same
  hint as any other place, and GO with that name says that you're already there.
- CAST takes just the words NAME AS PART. Any other CAST line gets a hint, except that CAST alone,
  or with only words such as "around", is WHO.
- THROW takes just a name and then a direction. Any other THROW line gets a hint, even "throw the
  goose to the north".
- LOOK PART has all the forms of LOOK NAME, including WHERE, FIND and the part by itself. A line
  that names both an actor and a part looks at the actor, unless it's the part "with" or "about"
  them. WHERE and FIND don't take a place.
- BALLAD, EXIT and Q take no time and change nothing. BALLAD points you to PLOT, and the other two
  to GO and QUIT.

### What you can do
- You can't play any part but the Hero.
- Your arms hold four units. Small things are one, people and large props are two, the ostrich is
  three, and the troll and the dragon are four.
- A distraction's ninety minutes run from the last time that you caused it.
- CAST is refused for the first of these: they aren't here, they aren't able, they've resigned, no
  scene to come has the part, or they're already your choice for it.
- THROW is refused for the first of these: you aren't carrying them, they take up more than one
  unit, they're a friend with legs, or there's no road that way.
- A friend who resigns is held already, so they don't go to the inn, however soon you dismiss them.

### What you're told
- A forecast ends the warning when a short scene is announced, or a scene loses its cast, and PLOT
  shows it too. If a turn changes it, the news gives the new one alone, where it would tell of a
  recast. It isn't repeated while it holds, or given in the turn in which the curtain rises.
- The news doesn't give a throw as an exit.
- A label gives whichever of these apply, in order: "in your arms" or else "your friend", then
  "distracted until", and then "resigned" or the part that they're cast in.
- A choice is still listed after they resign, or the part's last scene is over.
