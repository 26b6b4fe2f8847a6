# Notes

## Open questions
- What if a plate that wasn't announced falls? During a challenge it counts against nobody, as
  SPEC.md says. During an ordinary turn, I decided that any fall loses the round. So once in a
  while a stage survives a challenge and still can't be taken over safely. That's the perfect
  hand-off.
- What is "the crockery" that the loser pays for? I took it to be all that's on the stage, since
  after a rescue nothing need be broken. It also raises the stakes with each turn.

## Rules that must always hold
1. My challenge wins exactly when no route reaches all the wobbling plates in time.
2. A challenge is judged on the plates that were announced as wobbling, which are the most urgent,
   and on no others.
3. A rescue that the server shows costs the same beats as it would if I walked it myself.
4. Every plate slows on every beat, and one that has fallen stays down.
5. Only the loser of a round pays, once, and just what the crockery is worth.
6. Nobody moves on my turn, and a move that's refused changes nothing.
