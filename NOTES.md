# Notes

## Open questions
- What if a plate that wasn't announced falls? During a challenge it counts against nobody, as
  SPEC.md says. During an ordinary turn, I decided that any fall loses the round. So once in a
  while a stage survives a challenge and still can't be taken over safely. That's the perfect
  hand-off.
- What is "the crockery" that the loser pays for? I took it to be all that's on the stage, since
  after a rescue nothing need be broken. It also raises the stakes with each turn.
- Should a player be able to quit their way out of a challenge? Today, if whoever handed on a wobbling
  stage leaves, the round is called off and they only forfeit the show. That can change who wins, since
  their bill might have ended it. A route that the holder sends just then is tried on the new stage.
  The alternative is to keep the leaver in the cast until that round is settled.
- Should a silent member ever lose their place? Today they don't, so eight idle connections can keep
  a room full, even `main`. The alternative is to close them after a long silence or some missed turns.

## Rules that must always hold
1. My challenge wins exactly when no route reaches all the wobbling plates in time.
2. A challenge is judged on the plates that were announced as wobbling, which are the most urgent,
   and on no others.
3. A rescue that the server shows costs the same beats as it would if I walked it myself.
4. Every plate slows on every beat, and one that has fallen stays down.
5. Only the loser of a round pays, once, and just what the crockery is worth.
6. Nobody moves on my turn, and a move that's refused changes nothing.
7. When somebody else challenges, I only pay if I handed that stage on, no matter who has left.
8. A client that doesn't read what it's sent can't cost me my connection.

## Other rules that a player would notice
- Beats pass only while a route is walked, and not while a player thinks.
- A round opens with one fresh plate of each kind on random poles. Each new plate's kind is random,
  and is shown before the turn.
- A player starts from where the last one stopped.
- Turns go round in the order of joining, and pass on after every move, even one that ends a round.
- A route visits each pole once at most. On a stage with no empty pole, it only respins, at least once.
- An illegal route is refused and can be typed again. A legal one that's too slow is played, up to
  the first fall, and costs the stage as it was inherited, without the new plate.
- Of two plates with the same beats left, the one on the earlier letter is the more urgent. That
  decides which is announced when there's only room for one.
- A stage on which nothing wobbles can't be challenged.
- When a challenge succeeds, the most-urgent-first route is shown failing.
- A player is warned with 20 seconds left, and loses the round when the time runs out.
- Players who tie for the smallest bill share the win.
- Anyone who joins during a show watches until the next, and counts toward the room's eight.
- Quitting or losing the connection forfeits the show, and the last player left wins it. If the
  leaver had just handed on a wobbling stage, the round is called off and nobody pays. If it was
  their turn, the next player inherits the stage.
- Names and rooms are 1 to 16 ASCII letters or digits, and are put in lower case. The default room is
  `main`. There are no passwords, so anyone who knows a room's name can join it. Nothing is saved.
- A connection is closed for a line over 256 bytes, for falling 16 KB behind in reading, or for reading
  nothing for a minute once its socket is full. Before it joins, it's also closed for an unknown command
  or five minutes of silence.
