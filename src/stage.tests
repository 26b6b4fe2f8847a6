import ./samples { bowls }

// The proofs and the models both take these from the table.
expect Crockery.all.map(kind => kind.full_spin) == [16, 24, 32]

expect visit_cost(5, 5) == 1
expect visit_cost(0, 5) == 3  // There are no diagonal steps.
expect visit_cost(3, 4) == 5  // A row doesn't wrap around to the next.
expect visit_cost(11, 0) == 6

test "a visit respins one plate and slows all the others" {
  var stage = bowls(0, [(2, 9), (7, 10), (11, 4)])
  stage.visit(2)
  expect stage == bowls(2, [(2, 24), (7, 7), (11, 1)])
}

test "a spin on a plate's last beat saves it, while its twin falls" {
  var stage = bowls(0, [(2, 3), (3, 3)])
  stage.visit(2)
  expect stage == bowls(2, [(2, 24), (3, 0)])
  expect poles_where(pole => stage.has_fallen(pole)) == [3]
}

test "a plate that's reached one beat late is down" {
  var stage = bowls(0, [(2, 2)])
  stage.visit(2)
  expect stage == bowls(2, [(2, 0)])
}

test "a stage is worth all its crockery, broken or not" {
  var stage = bowls(0, [(2, 0)])
  stage.plates[0] = Plate.fresh(:saucer)
  stage.plates[11] = Plate.fresh(:platter)
  expect stage.worth() == 6
}
