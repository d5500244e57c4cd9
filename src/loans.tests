fn loan(lender: Size, borrower: Size, crews: Size) -> Loan { Loan { lender, borrower, crews } }

test "a depot borrows only what it lacks" { expect propose([5, -2]) == [loan(0, 1, 2)] }

test "a depot lends only what it can spare" { expect propose([-5, 2]) == [loan(1, 0, 2)] }

test "a shortage is filled from several depots, starting with the one that has most to spare" {
  expect propose([1, -4, 2, 0]) == [loan(2, 1, 2), loan(0, 1, 1)]
}

test "when crews are scarce, the shortest depot goes first" {
  expect propose([-1, 3, -3]) == [loan(1, 2, 3)]
}

test "a tie goes to the depot that's listed first" {
  expect propose([-1, -1, 1]) == [loan(2, 0, 1)]
  expect propose([1, 1, -1]) == [loan(0, 2, 1)]
}

test "nothing is lent unless one depot is short and another has a spare crew" {
  expect propose([]) == [] and propose([3, 0, 1]) == [] and propose([-3, 0, -1]) == []
}
