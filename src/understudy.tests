import ./route { mistake }
import ./samples { bowls, random_stage }
import ./show { Show }
import ./stage { Plate }

test "it challenges a plainly doomed stage" (seed: u32) {
  var rng = random.new(seed)
  expect choose_move(bowls(0, [(11, 5)]), :bowl, edit rng) == :challenge
}

test "it has a legal turn on a full stage" (seed: u32) {
  var rng = random.new(seed)
  stage = Stage { plates: [some(Plate.fresh(:platter)); 12], performer: 0 }
  expect choose_move(stage, :bowl, edit rng) is :take_over(poles) and mistake(stage, poles) is none
}

// A refused move of the understudy's would stop the show, since there's nobody to tell.
test "its move is never refused" (seed: u32, next_plate: Crockery) {
  var rng = random.new(seed)
  stage = random_stage(edit rng)
  match choose_move(stage, next_plate, edit rng) {
    :take_over(poles) => { expect mistake(stage, poles) is none }
    :challenge => { expect not rescue.wobbling(stage).is_empty() }
    :freeze => panic("only the clock makes that move")
  }
}

test "whole shows end, in every kind of round, with bills that match the charges" {
  var rng = random.new(3), endings = Map<Text, Int>()
  for seed in 0..60 {
    var show = Show.new(["ann", "bob", "cat"], seed), charged = Map<Text, Int>()
    while not show.is_over() {
      report = show.make_move(show.holder(), choose_move(show.stage, show.next_plate, edit rng))
      endings.increment(match report.outcome {
        :handed_on(_) => "handed on"
        :dropped(_) => "dropped"
        :rescued(_) => "rescued"
        :unsavable(_) => "unsavable"
        :froze => "froze"
      })

      if report.charge is some(charge) { charged.get_or_insert(charge.loser, 0) += charge.dollars }
    }

    expect show.cast.all(player => player.bill == (charged.get(player.name) else 0))
  }

  expect endings.keys().sorted() == ["dropped", "handed on", "rescued", "unsavable"]
}
