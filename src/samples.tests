// Stages and shows that several tests share.
import random
import ./show { Player, Show, show_in_progress }
import ./stage { Beats, Crockery, Plate, Pole, Stage, poles_where }

// A stage that has a bowl on each of these poles, with that many beats left.
pub fn bowls(performer: Pole, plates: [(Pole, Beats)]) -> Stage {
  var stage = Stage.bare(performer)
  for (pole, beats_left) in plates { stage.plates[pole] = Plate { kind: :bowl, beats_left } }
  stage
}

// A stage with anything from one plate to twelve, of any kinds. Most of them are slow, so that it's
// about as likely to be savable as not.
pub fn random_stage(edit rng: random.Rng) -> Stage {
  var stage = Stage.bare(rng.below(12))
  fewest = rng.between(1, 12)  // Without a floor, a crowded stage would hardly ever be savable.
  for pole in rng.sample(poles_where(_ => true), rng.between(1, 12)) {
    kind = Crockery.all[rng.below(3)]
    most = if rng.chance(0.7) { 16 } else { kind.full_spin }
    stage.plates[pole] = Plate { kind, beats_left: rng.between(fewest, most) }
  }

  stage
}

pub fn empty_poles(stage: Stage) -> List<Pole> { poles_where(pole => stage.plates[pole] is none) }

// ann, bob and cy owe $6, $0 and that much. The player before the holder has handed on a stage
// that's worth $9, and whose most urgent plate has that many beats left.
pub fn nine_dollar_show(cy_bill: Int, turn: Size, beats_left: Beats) -> Show {
  var stage = bowls(0, [(11, beats_left), (1, 20), (2, 22)])
  stage.plates[0] = Plate.fresh(:platter)
  cast = [("ann", 6), ("bob", 0), ("cy", cy_bill)].map(((name, bill)) => Player { name, bill })
  show_in_progress(cast, turn, stage)
}
