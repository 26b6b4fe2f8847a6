// The lines that players type. Case doesn't matter.
import ./stage { Pole }

pub const max_name_size = 16
const default_room = "main"

pub type Command =
  | join(name: Text, room_name: Text)
  | back(name: Text, room_name: Text, key: Text)
  | act(Action)
  | help
  | quit
  | blank

// What a member can do in a room.
pub type Action = look | key | start | play | go(List<Pole>) | challenge

pub type Typo = unknown_command | bad_name | bad_back | bad_pole

pub fn parse(line: [u8]) -> Command fails Typo {
  text = line.utf8_lossy().lower_ascii()
  words = text.words().list()
  match words {
    [] => :blank
    ["join", name] => :join(parse_name(name), default_room)
    ["join", name, room_name] => :join(parse_name(name), parse_name(room_name))
    ["join", ..] => fail Typo.bad_name
    ["back", name, room_name, key] => :back(name, room_name, key)
    ["back", ..] => fail Typo.bad_back
    ["look"] => :act(:look)
    ["key"] => :act(:key)
    ["start"] => :act(:start)
    ["play"] => :act(:play)
    ["go", ..] => :act(:go(parse_route(words[1..].join(""))))
    ["challenge"] => :act(:challenge)
    ["help"] => :help
    ["quit"] => :quit
    else => fail Typo.unknown_command
  }
}

// Names are the only typed text that other players see, so they can't hold control characters.
fn parse_name(word: Str) -> Text fails Typo {
  is_plain = word.bytes.all(byte => byte.is_letter() or byte.is_digit())
  if not is_plain or word.size > max_name_size { fail Typo.bad_name }
  word
}

fn parse_route(letters: Str) -> List<Pole> fails Typo {
  letters.bytes.map(letter => Pole.of(Int(letter) - Int('a')) else fail Typo.bad_pole)
}

pub fn Typo.hint(self) -> Text {
  match self {
    :unknown_command => "That isn't a command. Type `help` for the list."
    :bad_back => "Type `back NAME ROOM KEY`."
    :bad_pole => "The poles are A to L, as in `go A F G`."
    :bad_name =>
      "Type `join NAME` or `join NAME ROOM`, each of up to {max_name_size} letters or digits."
  }
}
