# Notes

## Rules that must always hold
1. My challenge is judged on the plates that were announced as wobbling, which are the most urgent, and
   on no others. It wins exactly when no route reaches them all in time.
2. A rescue that the server shows costs the same beats as it would if I walked it myself.
3. Every plate slows on every beat, and one that has fallen stays down.
4. I only pay for a round that I lose, once, and just what its crockery is worth. So somebody else's
   challenge only costs me if I handed that stage on, whoever has left or joined the show, and putting
   somebody else out costs me nothing.
5. Nobody moves on my turn, and a move that's refused changes nothing.
6. A client that doesn't read what it's sent can't cost me my connection.
7. If I play each of my turns in time, I'm never put out during the show. I'm never put out for missed
   turns unless the warning has reached my machine, or for silence without being sent a warning first.
8. Nobody else is ever sent my key, nobody takes my place without it, and only one connection at a time
   plays for me.
9. Being cut off and coming back never buys me time or gets me out of a charge.
10. Clients that start shows and hang up, however many, can't run the server out of memory.
11. When someone joins the show, it's still the same player's turn, with the same stage and the same time
    left, and the others keep their order and their bills.
12. Nobody joins a show owing less than anyone has owed in it, or would have owed for losing a wobbling
    stage that they left on their turn or after handing it on.
13. Nobody can keep my turn from coming round by joining and leaving.

## Other rules that a player would notice
These are the ones that neither SPEC.md nor README.md gives.

### Shows
- Of two plates with the same beats left, the one on the earlier letter is the more urgent.
- When a challenge succeeds, the most-urgent-first route is shown failing.
- Nobody pays for a round that's called off, and a route that arrives just after is judged on the new stage.
- Watchers and away players count toward a room's eight. Wobbles doesn't, so a show can have nine players.

### Latecomers
- A latecomer comes after Wobbles if it's playing, and the room is told of them in one line. Someone who
  has left the show may `play` again, like any latecomer.
- `play` is refused with no show on, and from a player. Those refusals, and being too late, are given
  ahead of the one for a first turn. `join`, `look` and `back` only suggest `play` to a watcher, and not
  once it's too late.
- A latecomer's first turn may be one that they inherit. It ends when they move, miss it or leave, but not
  when a round is called off.

### Losing your place
- A player is hurried with 20 seconds of their turn left.
- After a first missed turn that doesn't end the show, that player alone is warned. The warning counts once
  their machine acknowledges it on a connection that's still theirs, though it may not if that's reset
  within a quarter of a second. Only a `go` or `challenge` that's played, or the end of the show, clears
  the miss. A second miss is charged first, so a show that it ends has its winners settled. Then a warned
  player is put out, even if they're away, and for the others it's as if they had quit. One who is neither
  warned nor away is told `You fell too far behind. Goodbye.` as they're cut off.
- A silent member is warned after nine minutes, and put out a minute after the warning. The silence begins
  when they join, and again with any whole line that they send, when they come back, and when a show that
  they were playing in ends.
- Someone who is put out is told why. Their place and their name are free at once, even if they have yet to
  read that, and nothing more that they send is played.

### Coming back
- Each `join` gets a new key of 12 random lower-case letters and digits, which lasts as long as the place.
  The `back` line is the first thing that a member is told.
- A member who is cut off leaves at once if they aren't playing, or if 1,000 are away already.
- An away player keeps their name, and the show goes on even if everyone is away. They leave as if they had
  quit three minutes after their latest cut, or just after the curtain if that's sooner. There's no warning,
  and it isn't being put out. If a turn runs out at the same moment, it's charged first.
- `back` works for a member who isn't playing too. The old connection is told why it's closed, and what was
  still waiting to be sent to it is dropped.
- Someone who comes back is shown the room, and warned if they have a miss against them. On their turn they
  get the prompt and the whole seconds that are left.
- A `back` with a wrong name, room or key, however it's spelled, gets the same refusal as one for a place
  that's gone, and the connection stays open. A member's `back` gets `You've already joined.`, whatever
  words follow it.

### Connections
- Names and rooms are 1 to 16 ASCII letters or digits, and are put in lower case. There are no passwords, so
  anyone who knows a room's name can join it. Nothing is saved.
- A connection is closed for a line over 256 bytes, for falling 16 KB behind in reading, or for reading
  nothing for a minute once its socket is full. Before it joins, it's also closed for an unknown command
  or five minutes of silence.
