# Reviews

## 2027-01-09, at 91859c5
I found no bug.

### For the owner to decide
The first three follow from the rules as written, and bear on the second question in NOTES.md. They
cost other players more than that question says. Barring a leaver's name wouldn't stop any of them,
since a new name works as well.

1. **One person with two connections can hold up a show for as long as they like.** ann and bob play.
   x0 joins the room and types `play`. 110 seconds into x0's turn, x1 joins and types `play`, and x0
   quits. x1 inherits the turn with a fresh two minutes, and hands it to x2 in the same way. After 330
   seconds I stopped: it was x3's turn on that stage, nobody had been charged, and ann hadn't had a turn.
2. **They can also end a show at once.** On x0's turn, x1 joins the room and types `play`. x0 walks a
   route that drops a plate, and quits. x1 does the same with x2, and so on. Each starts at the largest
   bill, so it climbs to $40 before ann or bob has another turn. With ann at $0 and bob at $8, that took
   nine moves and a tenth of a second, and ann won. So whoever is ahead can make sure of the win.
3. **A charge that's dodged can fall on someone else.** ann, bob and cy owe $0, $24 and $0. bob hands cy
   a perfect hand-off worth $18. cy quits, joins again and types `play`, at $24. ann inherits the stage,
   and pays the $18. Had cy owed the most already, it would have cost him nothing.
4. **One client can use up the kept places.** It started 1,000 shows and hung up on each. ann was then cut
   off in another room, and forfeited at once, though she'd been told that she had three minutes.
   README.md gives the limit, and the latest ticket rules out one per address, so this may be settled.

### What I tried, on the built server
- 5,113 shows with random moves, latecomers, quits, cuts and returns, under a referee of my own. Every
  stage, turn, bill and winner agreed, as did 30,000 verdicts and each rescue's beats. Also a full stage.
- Twelve minutes in real time: the hurry, misses, latecomers' turns, silence, a return after 169 seconds,
  and places running out, including in a show with only Wobbles still there.
- Upper case, CRLF, tabs, non-ASCII, the longest names, lines of 256 and 257 bytes, a line cut off by a
  hang-up, and a notice arriving in the middle of a line.
- Bursts of up to 4,000 `join`, `play` and `quit`, or `back`, in one room, a client that floods and one
  that doesn't read. No other player was dropped. 300,000 wrong `back` lines left no memory behind.
- A shutdown in mid-show, and an old key after the restart.

### What's called proved
In a scratch copy I made three slips: `join` takes over a name that's in use, `start` begins again in
mid-show, and any line stops the turn clock. `stet prove` passed with all of them, since no claim covers
those paths. The committed code has none of them. README.md read as if a place were proved to need its
key, which is only so for `back`.
