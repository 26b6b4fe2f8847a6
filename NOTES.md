# Notes

## Rules that must always hold
1. My challenge wins exactly when no route reaches all the wobbling plates in time.
2. A challenge is judged on the plates that were announced as wobbling, which are the most urgent,
   and on no others.
3. A rescue that the server shows costs the same beats as it would if I walked it myself.
4. Every plate slows on every beat, and one that has fallen stays down.
5. Only the loser of a round pays, once, and just what the crockery is worth.
6. Nobody moves on my turn, and a move that's refused changes nothing.
7. When somebody else challenges, I only pay if I handed that stage on, no matter who has left or
   joined the show.
8. A client that doesn't read what it's sent can't cost me my connection.
9. If I play each of my turns in time, I'm never put out during the show.
10. I'm never put out for missed turns unless the warning has reached my machine, or for silence in a
    room without being sent a warning first.
11. Putting someone out adds nothing to anyone else's bill.
12. Nobody else is ever sent my key, nobody takes my place without it, and only one connection at a
    time plays for me.
13. Being cut off and coming back never buys me time or gets me out of a charge.
14. Clients that start shows and hang up, however many, can't run the server out of memory.
15. When someone joins the show, it's still the same player's turn, with the same stage and the same
    time left, and the others keep their order and their bills.
16. Nobody joins a show owing less than anyone has owed in it.
17. Leaving a wobbling stage that I answer for, and then joining again, never costs me less than losing
    that round.
18. Nobody can keep my turn from coming round by joining and leaving.

## Other rules that a player would notice
- Beats pass only while a route is walked, and not while a player thinks.
- A round opens with one fresh plate of each kind on random poles. Each new plate's kind is random,
  and is shown before the turn.
- A player starts from where the last one stopped.
- A show's turns go round in the order of joining the room, and pass on after every move, even one that
  ends a round.
- A route visits each pole once at most. On a stage with no empty pole, it only respins, at least once.
- An illegal route is refused and can be typed again. A legal one that's too slow is played, up to
  the first fall, and costs the stage as it was inherited, without the new plate.
- Any fall on an ordinary turn loses the round, even of a plate that wasn't announced. So a stage may
  survive a challenge and still be impossible to take over safely. That's the perfect hand-off.
- The loser pays for everything on the stage, whether or not it broke.
- Of two plates with the same beats left, the one on the earlier letter is the more urgent. That
  decides which is announced when there's only room for one.
- A stage on which nothing wobbles can't be challenged.
- When a challenge succeeds, the most-urgent-first route is shown failing.
- A player is warned with 20 seconds left, and loses the round when the time runs out. That's a
  missed turn. Unless it ends the show, they alone are then told that another will cost them their place.
- A player whom that warning has reached, read or not, and who misses again is charged, and then put
  out, even if they're away. For the others it's as if they had quit just after the charge, so a show that
  the charge ends has its winners settled first. Only a `go` or `challenge` that's played, or the end of
  the show, clears a miss.
- A warning has reached a player once their machine acknowledges it, while that connection is still theirs.
  It may not count if the connection is reset within the next quarter of a second.
- A player who misses again before then is charged, and then cut off unless they're away already. Their
  connection is told `You fell too far behind. Goodbye.` and closed, and it's as if they had hung up just
  after the charge. So they leave at once if the charge ended the show, or if 1,000 are away already.
- A member who isn't playing in a show is warned after nine minutes of silence, and put out a minute
  after the warning. The silence begins when they join, and again with any whole line that they send,
  when they come back, and when a show that they were playing in ends. It never puts out a player.
- Someone who is put out is told why, and their connection is closed. Their place and their name are
  free at once, even if they have yet to read that, and nothing more that they send is played.
- Players who tie for the smallest bill share the win.
- Anyone who joins the room during a show watches until they type `play` or the next show starts, and
  counts toward the room's eight. Wobbles doesn't count, so a show can have nine players.
- `play` gives a watcher the last place in this show's order, after Wobbles if it's playing, and the
  largest bill that anyone has reached in this show, even someone who has left. The room is told that
  in one line, and the turn goes on. From then on they're a player like any other.
- A player answers for a wobbling stage if it's their turn or they handed it on. If they leave it, in any
  way, every later latecomer to that show starts at no less than their bill plus the stage's worth. Nobody
  in the show is charged for it. Someone who has left may `play` again, like any latecomer.
- `play` is refused, and changes nothing, with no show on, from a player, or if a latecomer would start at
  $40 or more. `join`, `look` and `back` only suggest it to a watcher, and not once it's too late.
- Otherwise a watcher's `play` is refused during a latecomer's first turn, even an inherited one, and
  changes nothing. That turn ends when they move, miss it or leave, but not when a round is called off.
- Leaving forfeits the show, and the last player left wins it. If the leaver had just handed on a
  wobbling stage, the round is called off and nobody pays. A route that arrives just after is judged on
  the new stage. If it was the leaver's turn, the next player inherits the stage. But if the show goes
  on, and that would give them a wobbling stage that they handed on themselves, the round is called off.
- Each `join` gets a new key of 12 random lower-case letters and digits, which lasts as long as the
  place. The member is told their `back NAME ROOM KEY` line before anything else, and again by `key`.
- A player whose connection ends, other than by `quit` or being put out, is away. Anyone who isn't
  playing leaves at once, and so does a player if 1,000 on the server are away already.
- An away player keeps their name, bill and place in the order, and counts toward the eight. The show
  goes on, even if everyone is away, and they're challenged, timed and charged as usual.
- An away player leaves as if they had quit three minutes after their latest cut, or just after the
  curtain if that's sooner. There's no warning, and it isn't being put out. If a turn runs out at the
  same moment, it's charged first.
- `back` takes over a place whose member is away or whose connection still looks open, playing or not.
  The old connection is told so and closed, and nothing more that it sends is played. What was still
  waiting to be sent to it is dropped.
- Someone who comes back is shown the room, and warned if they have a miss against them. On their turn
  they get the prompt and the whole seconds that are left. The miss and the turn clock stay as they were.
- A `back` with a wrong name, room or key, however it's spelled, gets the same refusal as one for a place
  that's gone, and the connection stays open. A member's `back` gets `You've already joined.`, whatever
  words follow it.
- Names and rooms are 1 to 16 ASCII letters or digits, and are put in lower case. The default room is
  `main`. There are no passwords, so anyone who knows a room's name can join it. Nothing is saved.
- A connection is closed for a line over 256 bytes, for falling 16 KB behind in reading, or for reading
  nothing for a minute once its socket is full. Before it joins, it's also closed for an unknown command
  or five minutes of silence.
