// A referee who sees only what players are sent. It reads the stage off the screen, and works out
// from the rules and the slow models what the server has to say next.
import ./models { can_be_saved, walk_slowly, worth }
import ./route { Change, Event }
import ./stage { Crockery, Plate, Pole, Stage }

const letters = "ABCDEFGHIJKL"

pub fn letter(pole: Pole) -> Text { letters[pole..pole + 1] }

fn read_pole(word: Str) -> Pole { letters.find(word[0]) else panic("{word} isn't a pole") }

fn read_kind(word: Str) -> Crockery { Crockery.from_name(word) else panic("{word} isn't crockery") }

fn read_number(word: Str) -> Int {
  word.trim_chars(ascii_set("~:")).to_int() else panic("{word} isn't a number")
}

// `wobbling` has the announced poles, most urgent first.
pub data Scene { stage: Stage, wobbling: List<Pole>, next_plate: Crockery }

// Reads the stage that's drawn, and checks that all the lines under it agree with the drawing.
pub fn read_scene(screen: Str, holder: Str) -> Scene {
  cells = screen.split('|').filter(cell => not cell.contains("\n") and not cell.is_empty())
  expect cells.size == 12
  var stage = Stage.bare(0), marked = List<Pole>()
  for pole, cell in cells {
    words = cell.words().list()
    expect read_pole(words[0]) == pole
    if cell.contains("@") { stage.performer = pole }
    if cell.contains("~") { marked.push(pole) }
    if words is [_, beats, kind] {
      stage.plates[pole] = Plate { kind: read_kind(kind), beats_left: read_number(beats) }
    }
  }

  var wobbling = List<Pole>(), deadlines = List<Text>()
  for beats in 1..=14 {
    for pole in 0..12 {
      if stage.plates[pole]?.beats_left == beats and wobbling.size < 5 {
        wobbling.push(pole)
        deadlines.push("{letter(pole)} in {beats}")
      }
    }
  }

  next_plate = Crockery.all.first_where(kind => screen.contains("Next to start: a {kind.name}"))
    else panic("the next plate isn't shown")
  expect marked == wobbling.sorted()
  expect screen.ends_with("""
    +
    {if wobbling.is_empty() { "Nothing is wobbling." } else { "Wobbling: {deadlines.join(", ")}." }}
    Crockery at stake: ${worth(stage)}. Next to start: a {next_plate.name} ({next_plate.full_spin} beats).
    Your plates now, {holder}! You stand at {letter(stage.performer)}.

    """)
  Scene { stage, wobbling, next_plate }
}

fn read_events(screen: Str) -> List<Event> {
  screen.lines().filter(line => line.starts_with("  beat ")).map(line => {
    words = line.words().list()
    (kind, pole, change): (Str, Str, Change) = match words[2..] {
      ["starts", "a", kind, "on", pole] => (kind, pole, :started)
      ["CRASH", "goes", "the", kind, "on", pole] => (kind, pole, :fell)
      ["catches", "the", kind, "on", pole, ..] => (kind, pole, :respun(0))
      ["respins", "the", kind, "on", pole, "with", spare, ..] =>
        (kind, pole, :respun(read_number(spare)))
      else => panic("the referee can't read: {line}")
    }

    Event { beat: read_number(words[1]), pole: read_pole(pole), kind: read_kind(kind), change }
  })
}

// What a route shows when it's stopped at the first fall, and the stage that it leaves if none
// does.
fn Scene.attempt(self, route: [Pole]) -> (List<Event>, Stage?) {
  var stage = copy @stage
  events = walk_slowly(edit stage, route, @next_plate)
  fall = events.first_where(event => event.change is :fell) else return (events, stage)
  (events.filter(event => event.beat <= fall.beat), none)
}

// Checks how a take-over was told, and returns the stage that it hands on unless a plate fell.
pub fn Scene.judge_take_over(self, screen: Str, player: Str, route: [Pole]) -> Stage? {
  (events, stage_after) = @attempt(route)
  expect screen.starts_with("\n{player} takes over.\n")
  expect read_events(screen) == events
  stage_after
}

// Checks the names, the verdict and the demonstration, and returns whether the challenge wins.
pub fn Scene.judge_challenge(self, screen: Str, challenger: Str, giver: Str) -> Bool {
  deadlines = Map.of(@wobbling, pole => (Int(pole), Int(@stage.beats_left(pole))))
  wins = not can_be_saved(@stage.performer, deadlines)
  expect screen.starts_with("\n{challenger} challenges {giver}: ")
  expect screen.contains("so the challenge succeeds.\n") == wins
  expect screen.contains("so the challenge fails.\n") == not wins

  shown = read_events(screen)
  if wins {
    expect shown == @attempt(@wobbling).0
  } else {
    rescue = shown.filter(event => event.change is :respun(_)).map(event => event.pole)
    expect rescue.sorted() == @wobbling.sorted()
    var stage = copy @stage
    expect shown == walk_slowly(edit stage, rescue, @next_plate)
  }

  wins
}

// Checks that this stage was charged to the loser, once, and adds it to their bill.
pub fn Scene.judge_charge(self, screen: Str, loser: Str, edit bills: Map<Text, Int>) {
  pieces = @stage.plates.count(plate => plate is not none)
  bills.get_or_insert(loser, 0) += worth(@stage)
  lines = bills.map((name, bill) => "  {"${bill}".pad_start(3)} {name}\n")
  expect screen.count(" is charged ") == 1
  expect screen.contains(
    "\n{loser} is charged ${worth(@stage)} for {pieces} pieces of crockery.\nBills:\n{lines.join("")}\n"
  )
}
