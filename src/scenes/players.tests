// What the members of a room do in many scenes: joining, starting a show, moving and quitting.
import random
import server/scenarios { close, write_bytes }
import ../models { walk_slowly }
import ../referee { Scene, letter, read_scene }
import ../rescue
import ../samples { empty_poles }
import ../stage { Pole, Stage, poles_where }
import ./client { receive, send }

// Each of them joins the main room on a connection of that name, and reads all that they're sent.
pub fn gather(names: [Str]) {
  for name in names { expect send(name, "join {name}\n").contains("In this room") }
  for name in names { _ = receive(name) }
}

pub fn quit(connection: Str) {
  expect write_bytes(connection, "quit\n", 1s).is_closed()
  close(connection)
}

// ann opens a show, and this returns what she sees.
pub fn start_show(names: [Str]) -> Text {
  gather(names)
  opening = send("ann", "start\n")
  for name in names { _ = receive(name) }
  opening
}

// The first of the players opens a show, and this returns what eve sees when she comes to watch.
pub fn start_watched_show(players: [Text]) -> Text {
  _ = start_show(players.map(name => name[..]))
  view = send("eve", "join eve\n")
  for name in players { _ = receive(name) }
  view
}

// The letter of an empty pole in the last stage that was drawn.
pub fn empty_pole(screen: Str) -> Text {
  cells = screen.split('|').map(cell => Text(cell.trim()))
  cells.last_where(cell => cell.size == 1) else panic("no empty pole is drawn")
}

// A legal route, which respins a few of the most urgent plates and may well be too slow.
pub fn careless_route(scene: Scene, edit rng: random.Rng) -> List<Pole> {
  stage = scene.stage
  var route = poles_where(pole => stage.plates[pole] is not none)
  route.sort_by(pole => stage.beats_left(pole))
  empty = rng.choice(empty_poles(stage))
  route.truncate(rng.between(if empty is none { 1 } else { 0 }, 3))
  if empty is some(pole) { route.insert(rng.between(0, route.size), pole) }
  route
}

pub fn go_line(route: [Pole]) -> Text { "go {route.map(letter).join(" ")}" }

// The holder looks at the stage, and takes a route that leaves every plate with time to spare.
pub fn hand_on(name: Str) {
  _ = receive(name)
  scene = read_scene(send(name, "look\n"), name)
  var rng = random.new(1)
  routes = List.filled_by(50, _ => careless_route(scene, edit rng))
  route = routes.max_by(route => {
    var stage = copy scene.stage
    _ = walk_slowly(edit stage, route, scene.next_plate)
    stage.plates.filter_map(plate => plate?.beats_left).min() else panic("the stage is bare")
  }) else panic("there are no routes")

  screen = send(name, "{go_line(route)}\n")
  expect screen.starts_with("\n{name} takes over.") and not screen.contains(" is charged ")
}

// Sends a move, and returns what the watcher sees. Each of the players has to see that too.
pub fn make_move(players: [Text], line: Str) -> Text {
  reply = send(players[0], "{line}\n")
  screen = receive("eve")
  expect reply == screen
  for player in players[1..] { expect receive(player).starts_with(screen) }
  screen
}

// Four players start plates and respin none, until a stage is handed on that nobody could save.
// Returns it, and the players in the order of their turns, so the last of them handed it on.
pub fn reach_doomed_stage() -> (Scene, List<Text>) {
  var queue: List<Text> = ["ann", "bob", "cat", "dan"]
  var scene = read_scene(start_watched_show(queue), "ann")
  while rescue.find(scene.stage) is not none {
    empty = empty_poles(scene.stage)
    pole = empty.first_where(pole => would_doom(scene.stage, pole)) else empty[0]
    screen = make_move(queue, "go {letter(pole)}")
    queue.push(queue.remove(0))
    scene = read_scene(screen, queue[0])
  }

  (scene, queue)
}

fn would_doom(inherited: Stage, pole: Pole) -> Bool {
  var stage = copy inherited
  stage.visit(pole)
  poles_where(other => stage.has_fallen(other)).is_empty() and rescue.find(stage) is none
}

pub const key_advice = "If you're cut off in a show, connect again within three minutes and type:\n"

// The rest of a screen that has to begin with a member's key.
pub fn after_key(screen: Str) -> Text {
  expect screen.starts_with("{key_advice}back ")
  screen.lines()[2..].map(line => "{line}\n").join("")
}

// Asks for the key of the member on that connection, and reads all that they're sent.
pub fn key_of(connection: Str) -> Text {
  send(connection, "key\n").words().list().last() else panic("there was no reply")
}

// The line that brings back the member of the main room who is on a connection of that name.
pub fn back_line(name: Str) -> Text { "back {name} main {key_of(name)}\n" }

pub const no_place = "No place is kept under that key.\n"
pub const cut_notice = "is cut off. Their place is kept.\n"
