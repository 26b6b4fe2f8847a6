// Stages that several tests share.
import random
import ./stage { Beats, Crockery, Plate, Pole, Stage, poles_where }

// A stage that has a bowl on each of these poles, with that many beats left.
pub fn bowls(performer: Pole, plates: [(Pole, Beats)]) -> Stage {
  var stage = Stage.bare(performer)
  for (pole, beats_left) in plates { stage.plates[pole] = Plate { kind: :bowl, beats_left } }
  stage
}

// A stage with anything from one plate to twelve, of any kinds. Most of them are slow, so that it's
// about as likely to be savable as not.
pub fn random_stage(edit rng: random.Rng) -> Stage {
  var stage = Stage.bare(rng.below(12))
  fewest = rng.between(1, 12)  // Without a floor, a crowded stage would hardly ever be savable.
  for pole in rng.sample(poles_where(_ => true), rng.between(1, 12)) {
    kind = Crockery.all[rng.below(3)]
    most = if rng.chance(0.7) { 16 } else { kind.full_spin }
    stage.plates[pole] = Plate { kind, beats_left: rng.between(fewest, most) }
  }

  stage
}
