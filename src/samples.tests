// Stages that several tests share.
import ./stage { Beats, Plate, Pole, Stage }

// A stage that has a bowl on each of these poles, with that many beats left.
pub fn bowls(performer: Pole, plates: [(Pole, Beats)]) -> Stage {
  var stage = Stage.bare(performer)
  for (pole, beats_left) in plates { stage.plates[pole] = Plate { kind: :bowl, beats_left } }
  stage
}
