fn loan(lender: Size, borrower: Size, crews: Size) -> Loan {
  Loan { lender, borrower, crews, is_from_partner: false }
}

fn partner_loan(lender: Size, borrower: Size, crews: Size) -> Loan {
  Loan { lender, borrower, crews, is_from_partner: true }
}

fn without_partners(balances: [Balance]) -> List<Loan> {
  propose(balances, List<Size?>.filled(balances.size, none))
}

test "a depot borrows only what it lacks" { expect without_partners([5, -2]) == [loan(0, 1, 2)] }

test "a depot lends only what it can spare" { expect without_partners([-5, 2]) == [loan(1, 0, 2)] }

test "a shortage is filled from several depots, starting with the one that has most to spare" {
  expect without_partners([1, -4, 2, 0]) == [loan(2, 1, 2), loan(0, 1, 1)]
}

test "when crews are scarce, the shortest depot goes first" {
  expect without_partners([-1, 3, -3]) == [loan(1, 2, 3)]
}

test "a tie goes to the depot that's listed first" {
  expect without_partners([-1, -1, 1]) == [loan(2, 0, 1)]
  expect without_partners([1, 1, -1]) == [loan(0, 2, 1)]
}

test "nothing is lent unless one depot is short and another has a spare crew" {
  expect without_partners([]) == []
    and without_partners([3, 0, 1]) == []
    and without_partners([-3, 0, -1]) == []
}

test "a partner lends only what it can spare, and the rest is borrowed from others" {
  expect propose([1, -3, 5], [none, 0, none]) == [partner_loan(0, 1, 1), loan(2, 1, 2)]
}

test "depots that share a partner borrow in the order they're listed, until it runs out" {
  expect propose([-1, -5, -2, 3], [3, 3, 3, none]) == [partner_loan(3, 0, 1), partner_loan(3, 1, 2)]
}

test "a partner with nothing to spare lends nothing, even once it has borrowed" {
  expect propose([0, -1, 2], [none, 0, none]) == [loan(2, 1, 1)]
  expect propose([-1, -1, 5], [2, 0, none]) == [partner_loan(2, 0, 1), loan(2, 1, 1)]
  expect propose([-1, -2], [1, 0]) == []
}
