// A referee who sees only what players are sent. It reads the stage off the screen, and works out
// from the rules and the slow models what the server has to say next.
import random
import server/scenarios { close }
import ./main { with_server }
import ./models { can_be_saved, walk_slowly, worth }
import ./route { Change, Event }
import ./scenes/client { receive, send }
import ./scenes/latecomers {
  expect_play, expect_play_refused, first_turn_refusal, invitation, too_late,
}
import ./scenes/players { careless_route, go_line, make_move, quit, start_watched_show }
import ./stage { Crockery, Plate, Pole, Stage }

const letters = "ABCDEFGHIJKL"

pub fn letter(pole: Pole) -> Text { letters[pole..pole + 1] }

fn read_pole(word: Str) -> Pole { letters.find(word[0]) else panic("{word} isn't a pole") }

fn read_kind(word: Str) -> Crockery { Crockery.from_name(word) else panic("{word} isn't crockery") }

fn read_number(word: Str) -> Int {
  word.trim_chars(ascii_set("~:")).to_int() else panic("{word} isn't a number")
}

// `wobbling` has the announced poles, most urgent first.
pub data Scene { stage: Stage, wobbling: List<Pole>, next_plate: Crockery }

// Reads the stage that's drawn, and checks that all the lines under it agree with the drawing.
pub fn read_scene(screen: Str, holder: Str) -> Scene {
  cells = screen.split('|').filter(cell => not cell.contains("\n") and not cell.is_empty())
  expect cells.size == 12
  var stage = Stage.bare(0), marked = List<Pole>()
  for pole, cell in cells {
    words = cell.words().list()
    expect read_pole(words[0]) == pole
    if cell.contains("@") { stage.performer = pole }
    if cell.contains("~") { marked.push(pole) }
    if words is [_, beats, kind] {
      stage.plates[pole] = Plate { kind: read_kind(kind), beats_left: read_number(beats) }
    }
  }

  var wobbling = List<Pole>(), deadlines = List<Text>()
  for beats in 1..=14 {
    for pole in 0..12 {
      if stage.plates[pole]?.beats_left == beats and wobbling.size < 5 {
        wobbling.push(pole)
        deadlines.push("{letter(pole)} in {beats}")
      }
    }
  }

  next_plate = Crockery.all.first_where(kind => screen.contains("Next to start: a {kind.name}"))
    else panic("the next plate isn't shown")
  expect marked == wobbling.sorted()
  expect screen.ends_with("""
    +
    {if wobbling.is_empty() { "Nothing is wobbling." } else { "Wobbling: {deadlines.join(", ")}." }}
    Crockery at stake: ${worth(stage)}. Next to start: a {next_plate.name} ({next_plate.full_spin} beats).
    Your plates now, {holder}! You stand at {letter(stage.performer)}.

    """)
  Scene { stage, wobbling, next_plate }
}

fn read_events(screen: Str) -> List<Event> {
  screen.lines().filter(line => line.starts_with("  beat ")).map(line => {
    words = line.words().list()
    (kind, pole, change): (Str, Str, Change) = match words[2..] {
      ["starts", "a", kind, "on", pole] => (kind, pole, :started)
      ["CRASH", "goes", "the", kind, "on", pole] => (kind, pole, :fell)
      ["catches", "the", kind, "on", pole, ..] => (kind, pole, :respun(0))
      ["respins", "the", kind, "on", pole, "with", spare, ..] =>
        (kind, pole, :respun(read_number(spare)))
      else => panic("the referee can't read: {line}")
    }

    Event { beat: read_number(words[1]), pole: read_pole(pole), kind: read_kind(kind), change }
  })
}

// What a route shows when it's stopped at the first fall, and the stage that it leaves if none
// does.
fn Scene.attempt(self, route: [Pole]) -> (List<Event>, Stage?) {
  var stage = copy @stage
  events = walk_slowly(edit stage, route, @next_plate)
  fall = events.first_where(event => event.change is :fell) else return (events, stage)
  (events.filter(event => event.beat <= fall.beat), none)
}

// Checks how a take-over was told, and returns the stage that it hands on unless a plate fell.
pub fn Scene.judge_take_over(self, screen: Str, player: Str, route: [Pole]) -> Stage? {
  (events, stage_after) = @attempt(route)
  expect screen.starts_with("\n{player} takes over.\n")
  expect read_events(screen) == events
  stage_after
}

// Checks the names, the verdict and the demonstration, and returns whether the challenge wins.
pub fn Scene.judge_challenge(self, screen: Str, challenger: Str, giver: Str) -> Bool {
  deadlines = Map.of(@wobbling, pole => (Int(pole), Int(@stage.beats_left(pole))))
  wins = not can_be_saved(@stage.performer, deadlines)
  expect screen.starts_with("\n{challenger} challenges {giver}: ")
  expect screen.contains("so the challenge succeeds.\n") == wins
  expect screen.contains("so the challenge fails.\n") == not wins

  shown = read_events(screen)
  if wins {
    expect shown == @attempt(@wobbling).0
  } else {
    rescue = shown.filter(event => event.change is :respun(_)).map(event => event.pole)
    expect rescue.sorted() == @wobbling.sorted()
    var stage = copy @stage
    expect shown == walk_slowly(edit stage, rescue, @next_plate)
  }

  wins
}

// Checks that this stage was charged to the loser, once, and adds it to their bill.
pub fn Scene.judge_charge(self, screen: Str, loser: Str, edit bills: Map<Text, Int>) {
  pieces = @stage.plates.count(plate => plate is not none)
  bills.get_or_insert(loser, 0) += worth(@stage)
  lines = bills.map((name, bill) => "  {"${bill}".pad_start(3)} {name}\n")
  expect screen.count(" is charged ") == 1
  expect screen.contains(
    "\n{loser} is charged ${worth(@stage)} for {pieces} pieces of crockery.\nBills:\n{lines.join("")}\n"
  )
}

// What the referee knows of the show that eve is watching.
type Referee {
  queue: List<Text>,      // The players, in the order that their turns will come.
  bills: Map<Text, Int>,  // In the order that they're listed.
  scene: Scene,
  giver: Text = "",
  latecomer_bill: Int = 0,
  first_turns_due: Set<Text> = Set(),
}

// Opens a show with those players.
fn Referee.new(players: [Text]) -> Referee {
  scene = read_scene(start_watched_show(players), players[0])
  Referee { queue: players, bills: Map.of(players, name => (Text(name), 0)), scene }
}

// They join the room and type `play`, and quit if that's refused.
fn Referee.see_latecomer(edit self, name: Str) {
  members = @queue + ["eve"]
  others = members.map(other => other[..])
  is_too_late = @latecomer_bill >= 40
  expect send(name, "join {name}\n").contains(invitation) == not is_too_late
  if is_too_late or @first_turns_due.has(@queue[0]) {
    expect_play_refused(name, if is_too_late { too_late } else { first_turn_refusal }, others)
    quit(name)
    for other in others { expect receive(other) == "{name} leaves.\n" }
    return
  }

  expect_play(name, @latecomer_bill, others)
  last_position = @queue.find(@bills.keys().last() else panic("a show has players"))
    else panic("every player has a turn")
  @queue.insert(last_position + 1, name)
  @bills[name] = @latecomer_bill
  @first_turns_due.add(name)
}

fn Referee.see_leaver(edit self, name: Str) {
  is_wobbling = not @scene.wobbling.is_empty()
  if is_wobbling and (name == @queue[0] or name == @giver) {
    @latecomer_bill = max(@latecomer_bill, @bills[name] + worth(@scene.stage))
  }

  quit(name)
  @queue.retain(other => other != name)
  @bills.retain((other, _) => other != name)
  is_called_off = is_wobbling and (@giver == name or @giver == @queue[0])
  expect receive("eve").contains("The round is called off.") == is_called_off
  later = read_scene(send("eve", "look\n"), @queue[0])
  expect if is_called_off { later.wobbling.is_empty() } else { later == @scene }
  @scene = later
  for other in @queue { _ = receive(other) }
}

type Ending = handed_on | dropped | rescued | unsavable

// The holder makes a random move. Returns what eve sees, and how it ended.
fn Referee.see_move(edit self, edit rng: random.Rng) -> (Text, Ending) {
  player = copy @queue[0]
  @first_turns_due.swap_remove(player)
  is_challenge = not @scene.wobbling.is_empty() and rng.chance(0.4)
  route = careless_route(@scene, edit rng)
  screen = make_move(@queue, if is_challenge { "challenge" } else { go_line(route) })
  @queue.push(@queue.remove(0))
  if is_challenge {
    wins = @scene.judge_challenge(screen, player, @giver)
    @scene.judge_charge(screen, if wins { @giver } else { player }, edit @bills)
    (screen, if wins { :unsavable } else { :rescued })
  } else if @scene.judge_take_over(screen, player, route) is some(stage_after) {
    expect read_scene(screen, @queue[0]).stage == stage_after and not screen.contains("charged")
    @giver = player
    (screen, :handed_on)
  } else {
    @scene.judge_charge(screen, player, edit @bills)
    (screen, :dropped)
  }
}

// Reads what follows a move, and returns false if that's the curtain.
fn Referee.see_next_scene(edit self, screen: Str) -> Bool {
  for _, bill in @bills { @latecomer_bill = max(@latecomer_bill, bill) }
  if @bills.all((_, bill) => bill < 40) {
    @scene = read_scene(screen, @queue[0])
    return true
  }

  for name, bill in @bills {
    expect screen.contains("Take a bow, {name}:") == @bills.all((_, other) => bill <= other)
  }

  false
}

// Plays a show to its end under the referee's eye, and notes how each move ended. Before each move,
// `churn` is the chance that one more player comes or goes.
fn referee_show(edit rng: random.Rng, edit endings: Set<Ending>, churn: F64) {
  names: List<Text> = ["ann", "bob", "cat", "dan"]
  var referee = Referee(names[..rng.between(2, 4)])
  loop {
    while rng.chance(churn) {
      name = names[rng.below(4)]
      if not referee.queue.has(name) {
        referee.see_latecomer(name)
      } else if referee.queue.size > 2 {
        referee.see_leaver(name)
      }
    }

    (screen, ending) = referee.see_move(edit rng)
    endings.add(ending)
    if not referee.see_next_scene(screen) { break }
  }

  for name in referee.queue + ["eve"] { close(name) }
}

fn referee_every_ending(seed: u32, churn: F64) {
  var rng = random.new(seed), endings = Set<Ending>()
  for _ in 0..20 {
    if endings.size < 4 { referee_show(edit rng, edit endings, churn) }
  }

  expect endings.size == 4
}

test "every verdict, name and charge in a show follows from the stage that was drawn" (seed: u32)
    with scenarios {
  with_server(() => referee_every_ending(seed, churn: 0.0))
}

test "the referee agrees with a show that players leave and join between its moves" (seed: u32)
    with scenarios {
  with_server(() => referee_every_ending(seed, churn: 0.5))
}
