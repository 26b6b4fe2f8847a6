# Reviews

## 2027-01-09, second review, at 9a97fb7
I found one bug.

### A player whose link dies is put out by a warning that never reached them
**Input.** This is case 5 of the ticket on coming back (9d628fc), except that bob's link dies without a
hang-up, as when Wi-Fi drops. ann and bob play, and ann hands on. 110 seconds into bob's first turn, his
socket starts to drop every packet (I used `SO_ATTACH_FILTER`): call that time 0. He's charged at 10
seconds, and ann hands on at 15. At 150 he sends his `back` line on a new connection.

**The right answer.** He's charged again at 135 and stays, and at 150 he gets `Welcome back, bob.` and the
warning. That's what happens if he hangs up at time 0. He was told that he had three minutes. NOTES.md
says that nobody is put out without being warned first (rule 10), and that "a warning that's still waiting
behind a stalled connection hasn't been sent".

**What it did.** At 135 ann saw the charge, `bob leaves.` and `Take a bow, ann: you win!` At 150 bob got
`No place is kept under that key.` The warning never reached his socket. At 130 seconds, all that he'd
been told since time 0 was still in the server's send queue.

It also happens with an ordinary socket, if at time 0 bob sends `help` 100, 150 or 200 times and stops
reading. In two of three runs with 200, the server itself dropped him for not reading, ann saw
`bob is cut off. Their place is kept.` at 70 seconds, and he was still put out at 135. With 250 or more he
kept his place, as he does in the test "a player who is dropped for not reading is away, and hasn't been
warned". Those counts will vary with the size of a machine's socket buffers.

### What else I tried, on the built server
- 14,000 people playing Wobbles at once for 150 seconds: 125,000 shows, and 900,000 of its moves. No show
  broke, no `look` took over 0.2 seconds, and all 14,000 got the goodbye at a shutdown.
- A full server. Players kept their connections, even in mid-line, and only a stranger who had sent nothing
  made way for a newcomer.
- In real time: a stranger's five minutes, half a line left waiting for nine, the minute for not reading, a
  slow reader, and a server paused for a minute past a turn's deadline, with the move already sent.
- Floods of blank lines, refused `join`, `back` and `play`, seven players typing a whole show ahead, and
  4,000 connections that each join or come back and hang up at once. Nobody else was dropped or held up.
- Typing a byte at a time, closing only the sending side, lines after `quit`, HTTP and telnet openings,
  malformed keys and routes, the name `wobbles`, IPv6, bad addresses and a port that's in use.

## 2027-01-09, at 91859c5
I found no bug.

### For the owner to decide
The first three follow from the rules as written, and bear on the second question in NOTES.md. They
cost other players more than that question says. Barring a leaver's name wouldn't stop any of them,
since a new name works as well.

1. **One person with two connections can hold up a show for as long as they like.** ann and bob play.
   x0 joins the room and types `play`. 110 seconds into x0's turn, x1 joins and types `play`, and x0
   quits. x1 inherits the turn with a fresh two minutes, and hands it to x2 in the same way. After 330
   seconds I stopped: it was x3's turn on that stage, nobody had been charged, and ann hadn't had a turn.
2. **They can also end a show at once.** On x0's turn, x1 joins the room and types `play`. x0 walks a
   route that drops a plate, and quits. x1 does the same with x2, and so on. Each starts at the largest
   bill, so it climbs to $40 before ann or bob has another turn. With ann at $0 and bob at $8, that took
   nine moves and a tenth of a second, and ann won. So whoever is ahead can make sure of the win.
3. **A charge that's dodged can fall on someone else.** ann, bob and cy owe $0, $24 and $0. bob hands cy
   a perfect hand-off worth $18. cy quits, joins again and types `play`, at $24. ann inherits the stage,
   and pays the $18. Had cy owed the most already, it would have cost him nothing.
4. **One client can use up the kept places.** It started 1,000 shows and hung up on each. ann was then cut
   off in another room, and forfeited at once, though she'd been told that she had three minutes.
   README.md gives the limit, and the latest ticket rules out one per address, so this may be settled.

### What I tried, on the built server
- 5,113 shows with random moves, latecomers, quits, cuts and returns, under a referee of my own. Every
  stage, turn, bill and winner agreed, as did 30,000 verdicts and each rescue's beats. Also a full stage.
- Twelve minutes in real time: the hurry, misses, latecomers' turns, silence, a return after 169 seconds,
  and places running out, including in a show with only Wobbles still there.
- Upper case, CRLF, tabs, non-ASCII, the longest names, lines of 256 and 257 bytes, a line cut off by a
  hang-up, and a notice arriving in the middle of a line.
- Bursts of up to 4,000 `join`, `play` and `quit`, or `back`, in one room, a client that floods and one
  that doesn't read. No other player was dropped. 300,000 wrong `back` lines left no memory behind.
- A shutdown in mid-show, and an old key after the restart.

### What's called proved
In a scratch copy I made three slips: `join` takes over a name that's in use, `start` begins again in
mid-show, and any line stops the turn clock. `stet prove` passed with all of them, since no claim covers
those paths. The committed code has none of them. README.md read as if a place were proved to need its
key, which is only so for `back`.
