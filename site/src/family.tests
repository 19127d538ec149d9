import ./helpers { family_from, tubes_from }

test "a tube is made from the one that it's indented under" {
  family = family_from(["S, 1 mM", "  A, 10 uM", "    B, 1 uM", "    C, 10 uM", "  D, 50 uM"])
  expect family.parents == [0, 0, 1, 1, 0]
  expect family.children_of(0) == [1, 4] and family.children_of(2) == []
  expect family.end_of_branch(1) == 4 and family.end_of_branch(4) == 5
  expect family.possible_parents(1) == [0, 4]
  expect family.possible_parents(2) == [0, 1, 3, 4]
  expect family.possible_parents(4) == [0]
}

test "a tube that's stronger than its parent is refused, though the stock is stronger still" {
  tubes = tubes_from(["S, 1 mM", "  A, 10 uM", "    B, 10.000000001 uM"])
  expect Family.of(tubes) fails :stronger_than_parent(Tube { id: 3, .. }, Tube { id: 2, .. })
  expect Family.from_stand_in(tubes) is none
}

test "an outline has one stock, skips no level and repeats no id" {
  expect Family.of([]) fails :not_an_outline
  expect Family.of(tubes_from(["  S, 1 mM"])) fails :not_an_outline
  expect Family.of(tubes_from(["S, 1 mM", "T, 1 mM"])) fails :not_an_outline
  expect Family.of(tubes_from(["S, 1 mM", "    A, 1 mM"])) fails :not_an_outline

  var twins = tubes_from(["S, 1 mM", "  A, 1 mM"])
  twins[1].id = 1
  expect Family.of(twins) fails :not_an_outline
}

test "a family has up to 200 tubes" {
  expect Family.of(tubes_from(["S, 1 mM"] + List.filled(199, "  A, 1 mM"))).tubes.size == 200
  expect Family.of(tubes_from(["S, 1 mM"] + List.filled(200, "  A, 1 mM"))) fails :too_many_tubes
}
