// The house's performer, who plays against anyone who is alone. It only thinks of a few routes, so
// it can miss a rescue and be beaten, and it bluffs when it's stuck.
import random
import ./rescue
import ./route { max_respins, walk }
import ./show { Move }
import ./stage { Crockery, Pole, Stage, poles_where }

pub const name = "Wobbles"  // Players' names are in lower case, so nobody else can have this one.
const ideas_per_turn = 30

data Idea { route: List<Pole>, stage_after: Stage }

pub fn choose_move(stage: Stage, next_plate: Crockery, edit rng: random.Rng) -> Move {
  var safe = List<Idea>()
  for _ in 0..ideas_per_turn {
    route = imagine_route(stage, edit rng)
    var stage_after = stage
    events = walk(edit stage_after, route, next_plate)
    if events.all(event => event.change is not :fell) { safe.push(Idea { route, stage_after }) }
  }

  honest = safe.filter(idea => rescue.find(idea.stage_after) is not none)
  if honest.max_by(idea => menace(idea.stage_after)) is some(best) { return :take_over(best.route) }
  if looks_hopeless(stage) { return :challenge }
  if safe.min_by(idea => menace(idea.stage_after)) is some(bluff) { return :take_over(bluff.route) }
  :take_over(imagine_route(stage, edit rng))
}

// Some of the most urgent plates in roughly that order, with the new plate somewhere among them.
fn imagine_route(stage: Stage, edit rng: random.Rng) -> List<Pole> {
  var route = poles_where(pole => stage.plates[pole] is not none)
  route.sort_by(pole => stage.beats_left(pole))
  route.truncate(rng.between(1, max_respins))
  route.swap(rng.below(route.size), rng.below(route.size))
  if rng.choice(poles_where(pole => stage.plates[pole] is none)) is some(empty) {
    route.insert(rng.between(0, route.size), empty)
  }

  route
}

// How alarming a stage looks to whoever inherits it.
fn menace(stage: Stage) -> Int {
  rescue.wobbling(stage).sum(pole => rescue.wobble_beats + 1 - stage.beats_left(pole))
}

// Whether the obvious rescue fails, which goes to the most urgent plate first.
fn looks_hopeless(inherited: Stage) -> Bool {
  var stage = copy inherited
  for pole in rescue.wobbling(inherited) {
    stage.visit(pole)
    if stage.has_fallen(pole) { return true }
  }

  false
}
