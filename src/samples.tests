// Stages that several tests share.
import random
import ./stage { Beats, Plate, Pole, Stage }

// A stage that has a bowl on each of these poles, with that many beats left.
pub fn bowls(performer: Pole, plates: [(Pole, Beats)]) -> Stage {
  var stage = Stage.bare(performer)
  for (pole, beats_left) in plates { stage.plates[pole] = Plate { kind: :bowl, beats_left } }
  stage
}

// A stage with a few slow plates, which is about as likely to be savable as not.
pub fn random_stage(edit rng: random.Rng) -> Stage {
  plates = List.filled_by(rng.between(2, 7), _ => (Pole(rng.below(12)), Beats(rng.between(4, 16))))
  bowls(rng.below(12), plates)
}
