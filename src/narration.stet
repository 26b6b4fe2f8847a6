// Everything that players read about a show. It's plain ASCII, for any client.
import ./rescue { max_wobbling, wobble_beats }
import ./route { Event, Mistake, max_respins }
import ./show { Charge, PlayRefusal, Outcome, MoveRefusal, Report, Show, final_bill, turn_time }
import ./silence { silence_limit }
import ./stage { Crockery, Pole, Stage, columns, rows }
import ./understudy

const cell_width = 19

pub const how_to_start =
  "Type `start` when everyone is here. If you're alone, you'll play {understudy.name}."

pub const no_show = "No show is on. Type `start` to begin one."
pub const already_on = "A show is already on."
pub const already_playing = "You're already in the show."
pub const miss_warning = "Miss your next turn too and you'll lose your place."
pub const called_off = "The round is called off."
pub const breakdown = "Something broke backstage, so the show is off."

pub fn help() -> Text {
  kinds = Crockery.all.map(
    kind => "  a {kind.name} spins for {kind.full_spin} beats and costs ${kind.price}"
  )
  """
    Hand on the stage just barely savable, and let someone else pay for it.

    A plate's number is how many beats it has left. A step across or up or down
    takes 1 beat, and so does a spin. So from A, spinning B takes 2 beats and
    spinning F takes 3, which is just in time for a plate that shows 3. Every
    plate slows on every beat, and a spin puts one back to full speed:
    {kinds.join("\n")}
    You stand at the @. Plates with {wobble_beats} beats or fewer are ~wobbling~, but only
    the {max_wobbling} most urgent. On your turn, you have {turn_time.seconds()} seconds to do one of these:

      go A F G    Take over. Visit these poles in order, respinning up to {max_respins}
                  plates and starting a new one on exactly one empty pole.
                  If every pole is taken, only respin.
                  If any plate falls on the way, you lose the round.
      challenge   Declare that nobody could reach all the wobbling plates in
                  time. If some route does, you're shown it and lose the round.
                  If none does, whoever handed you the stage loses.

    The loser pays for all the crockery on the stage. When a bill reaches ${final_bill},
    the smallest bill wins.

    You lose your place if you miss two turns in a row, or if you're silent for
    {silence_limit.seconds() / 60} minutes while you aren't playing in a show.
    If you're cut off in a show, it goes on, but your place is kept for
    three minutes. Connect again, and type the `back` line that you were given.

      join NAME [ROOM]     enter a room
      back NAME ROOM KEY   return to your place from a new connection
      start                begin a show with everyone in the room
      play                 join the show that's on, at its largest bill or more
      look                 see the stage and the bills
      key                  see your `back` line again
      quit                 leave, and forfeit your place in the show
    """
}

fn letter(pole: Pole) -> Text { "{Char(u8(pole) + 'A')}" }

pub fn opening(cast: [Text]) -> Text { "The curtain rises on {cast.join(", ")}." }

pub fn latecomer(name: Str, bill: Int) -> Text { "{name} joins the show, owing ${bill}." }

// What someone sees who looks in on a show.
pub fn overview(show: Show, is_watcher: Bool) -> Text {
  is_invited = is_watcher and not show.is_too_late_to_join()
  invitation = if is_invited { " Type `play` to join it." } else { "" }
  "A show is on.{invitation}\n{bills(show)}\n{scene(show)}"
}

// The stage, what's wobbling, and whose turn it is.
pub fn scene(show: Show) -> Text {
  stage = show.stage
  """
    {drawing(stage)}
    {announcement(stage)}
    Crockery at stake: ${stage.worth()}. Next to start: a {show.next_plate.name} ({show.next_plate.full_spin} beats).
    Your plates now, {show.holder()}! You stand at {letter(stage.performer)}.
    """
}

// What only the holder is told.
pub fn prompt(stage: Stage) -> Text {
  has_room = stage.plates.any(plate => plate is none)
  sort = if has_room {
    "with one empty pole in it"
  } else {
    "of respins, since every pole is taken"
  }

  choice = if rescue.wobbling(stage).is_empty() { "" } else { ", or `challenge`" }
  "> Type `go` and a route {sort}{choice}."
}

pub fn hurry(left: Duration) -> Text {
  "The audience is restless. You have {left.seconds()} seconds."
}

pub fn time_left(left: Duration) -> Text {
  "You have {left.seconds().with_noun("second", "seconds")} left."
}

fn drawing(stage: Stage) -> Text {
  wobbling = rescue.wobbling(stage)
  rule = "+" + ("-".repeat(cell_width - 1) + "+").repeat(columns)
  var lines: List<Text> = [rule]
  for row in 0..rows {
    cells = List.filled_by(columns, column => cell(stage, row * columns + column, wobbling))
    lines.push(cells.join("") + "|")
    lines.push(rule)
  }

  lines.join("\n")
}

fn cell(stage: Stage, pole: Pole, wobbling: [Pole]) -> Text {
  var text = "| {letter(pole)}{if pole == stage.performer { "@" } else { " " }}"
  if stage.plates[pole] is some(plate) {
    mark = if wobbling.has(pole) { "~" } else { " " }
    text.add(" {mark}{plate.beats_left}{mark} {plate.kind.name}")
  }

  text.pad_end(cell_width)
}

fn announcement(stage: Stage) -> Text {
  plates = rescue.wobbling(stage).map(pole => "{letter(pole)} in {stage.beats_left(pole)}")
  if plates.is_empty() { "Nothing is wobbling." } else { "Wobbling: {plates.join(", ")}." }
}

// A move, and the bills that it leaves if it ended the round.
pub fn story(player: Str, giver: Str?, report: Report, after: Show) -> Text {
  var text = "\n" + move(player, giver, report)
  if report.charge is not none {
    text.add("\n{bills(after)}")
    if not after.is_over() { text.add("\n\nThe stage is swept for a new round.") }
  }

  text
}

// What came of a move by `player`, who was handed the stage by `giver` unless it opened the round.
fn move(player: Str, giver: Str?, report: Report) -> Text {
  text = outcome(player, giver, report.outcome)
  if report.charge is some(charge) { "{text}\n{invoice(charge)}" } else { text }
}

fn outcome(player: Str, giver: Str?, ending: Outcome) -> Text {
  match ending {
    :handed_on(events) | :dropped(events) => "{player} takes over.\n{commentary(events)}"
    :rescued(events) => """
      {challenge(player, giver)}
      The stage manager strolls on.
      {commentary(events)}
      Every wobbling plate was reached in time, so the challenge fails.
      """
    :unsavable(attempt) => """
      {challenge(player, giver)}
      The stage manager dashes for the most urgent plate.
      {commentary(attempt)}
      No other route reaches them all either, so the challenge succeeds.
      """
    :froze => "{player} freezes in the spotlight, and everything comes down. CRASH!"
  }
}

fn challenge(player: Str, giver: Str?) -> Text {
  target = giver else panic("an opening stage can't be challenged")
  "{player} challenges {target}: \"Nobody could save those!\""
}

fn commentary(events: [Event]) -> Text {
  events.map(event => "  beat {"{event.beat}".pad_start(2)}: {remark(event)}").join("\n")
}

fn remark(event: Event) -> Text {
  plate = "{event.kind.name} on {letter(event.pole)}"
  match event.change {
    :respun(0) => "catches the {plate} on its very last beat!"
    :respun(spare) => "respins the {plate}, with {spare.with_noun("beat", "beats")} to spare"
    :started => "starts a {plate}"
    :fell => "CRASH goes the {plate}"
  }
}

fn invoice(charge: Charge) -> Text {
  "{charge.loser} is charged ${charge.dollars} for {charge.plates} pieces of crockery."
}

fn bills(show: Show) -> Text {
  "Bills:" + show.cast.map(player => "\n  {"${player.bill}".pad_start(3)} {player.name}").join("")
}

pub fn curtain(show: Show) -> Text {
  winners = show.leaders().map(name => "\nTake a bow, {name}: you win!").join("")
  "The curtain falls.{winners}\nType `start` for another show."
}

pub fn move_refusal(reason: MoveRefusal) -> Text {
  match reason {
    :not_your_turn => "It isn't your turn."
    :nothing_wobbles => "Nothing is wobbling, so there's nothing to challenge."
    :bad_route(mistake) => correction(mistake)
  }
}

pub fn play_refusal(reason: PlayRefusal) -> Text {
  match reason {
    :too_late => "It's too late to join this show."
    :during_first_turn => "Type `play` again when this turn is over."
  }
}

fn correction(mistake: Mistake) -> Text {
  match mistake {
    :no_stops => "Name the poles to visit, as in `go A F G`."
    :repeated_pole => "A route can visit each pole only once."
    :too_many_respins => "You can respin at most {max_respins} plates in a turn."
    :no_new_plate => "Put one empty pole in your route, to start the next plate on."
    :several_new_plates => "You have one plate to start, so visit only one empty pole."
  }
}
