# Notes

## Open questions about the spec
- Does it undo your action if the narrator casts someone whom you put down or sent away? We say no:
  letting go makes them free again, and it's how you steer the casting.
- May a thing play a creature, or a creature a thing? We say yes, if it's able: a turnip can wait
  to be rescued, and a goose can be brandished.

## Rules that must always hold
1. The narrator never makes me do anything. I move only when I say so, and I'm in a scene only if I
   asked to be.
2. The narrator never undoes what I did. Whoever I've carried off, befriended or distracted stays
   that way, and where I left them.
3. A role goes only to someone who is free, able to play it, and there when the curtain rises.
4. Nobody is in two places at once. Nobody plays two roles in a scene, or travels faster than I do.
5. Each role goes to the best who can be had, and a scene is dropped only if it can't be cast.
6. The quest goes on regardless. Every scene is played or openly dropped, on time, and I hear of it
   wherever I am.
7. The ballad credits everyone with what they played, and nobody with anything else.
