// The stage: where the poles stand, what walking and spinning cost, and how plates slow.
// Players' turns and the server's rescues both move by `Stage.visit`, so they pay the same costs.

pub const columns = 4
pub const rows = 3
pub const pole_count = columns * rows

// Poles are numbered along each row in turn.
pub type Pole = Int where 0 <= it < pole_count

// The kinds have to slow at different rates. If they didn't, plates would always fall in the order
// that they were last spun, and there would be no route to puzzle over.
pub table Crockery | full_spin: Beats | price: u8 {
  saucer           | 16               | 1
  bowl             | 24               | 2
  platter          | 32               | 3
}

pub type Beats = Int where 0 <= it <= 32

// A plate with no beats left has fallen.
pub data Plate { kind: Crockery, beats_left: Beats }

pub fn Plate.fresh(kind: Crockery) -> Plate { Plate { kind, beats_left: kind.full_spin } }

pub data Stage { plates: [Plate?; pole_count], performer: Pole }

pub fn Stage.bare(performer: Pole) -> Stage { Stage { plates: [none; pole_count], performer } }

// Whether one pole is just left of or just above another.
spec fn adjoins(pole: Pole, next: Pole) -> Bool {
  (next == pole + 1 and next % columns != 0) or next == pole + columns
}

// Whether somebody can get between two poles in exactly that many steps.
spec fn can_step(from: Pole, to: Pole, steps: Int) -> Bool {
  decreases steps

  if steps <= 0 { return steps == 0 and from == to }
  any next: Pole {
    (adjoins(from, next) or adjoins(next, from)) and can_step(next, to, steps - 1)
  }
}

// A beat for each step along a row or a column, and one for the spin.
pub fn visit_cost(from: Pole, to: Pole) -> Beats {
  (from % columns - to % columns).abs() + (from / columns - to / columns).abs() + 1
}

// A visit costs the fewest steps that get there, and one beat more.
pub proof fn visit_takes_the_shortest_way(from: Pole, to: Pole, steps: Int) {
  claim if can_step(from, to, steps) { steps + 1 >= visit_cost(from, to) }
  claim can_step(from, to, visit_cost(from, to) - 1)
}

// An empty pole has no beats left, just like one whose plate has fallen.
pub fn Stage.beats_left(self, pole: Pole) -> Beats { @plates[pole]?.beats_left else 0 }

pub fn Stage.has_fallen(self, pole: Pole) -> Bool {
  @plates[pole] is some(plate) and plate.beats_left == 0
}

// What all the crockery on the stage is worth, whether it's spinning or broken.
pub fn Stage.worth(self) -> Int {
  claim result == @count_of(:saucer) + 2 * @count_of(:bowl) + 3 * @count_of(:platter)

  @plates.sum(plate => Int(plate?.kind.price else 0))
}

spec fn Stage.count_of(self, kind: Crockery) -> Int { @plates.count(plate => plate?.kind == kind) }

pub fn poles_where(matches: fn(Pole) -> Bool) -> List<Pole> {
  var poles = List<Pole>()
  for pole in 0..pole_count {
    if matches(pole) { poles.push(pole) }
  }

  poles
}

// Walks to a pole and spins its plate, if that's still up. A spin on its last beat is in time.
pub fn Stage.visit(edit self, pole: Pole) {
  spec cost = visit_cost(old @performer, pole)
  claim @performer == pole

  // Every other plate slows by every beat that the visit takes.
  claim every other: Pole {
    if other != pole {
      @beats_left(other) == max((old self).beats_left(other) - cost, 0)
    }
  }

  // The visited plate is back at full speed if it was reached in time, and down if it wasn't.
  claim (@beats_left(pole) > 0) == ((old self).beats_left(pole) >= cost)
  claim if @plates[pole] is some(plate) and plate.beats_left > 0 {
    plate.beats_left == plate.kind.full_spin
  }

  // No plate appears, vanishes, changes its kind or gets up off the floor.
  claim every other: Pole { @plates[other]?.kind == (old @plates)[other]?.kind }
  claim every other: Pole {
    if (old self).has_fallen(other) { @has_fallen(other) }
  }

  beats = visit_cost(@performer, pole)
  for at in 0..pole_count {
    edit plate = @plates[at] else continue
    is_respun = at == pole and plate.beats_left >= beats
    plate.beats_left = if is_respun {
      plate.kind.full_spin
    } else {
      max(plate.beats_left - beats, 0)
    }
  }

  @performer = pole
}
