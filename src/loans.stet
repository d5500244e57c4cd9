// Proposes loans of whole crews. A depot is known here only by its position, its partner's
// position and its balance: the crews that it has, less those that it needs.

pub type Balance = Int where -(1 << 56) <= it <= (1 << 56)
pub data Loan { lender: Size, borrower: Size, crews: Size, is_from_partner: Bool }

pub spec fn lent(loans: [Loan], depot: Int) -> Int {
  loans.sum(loan => if loan.lender == depot { loan.crews } else { 0 })
}

pub spec fn borrowed(loans: [Loan], depot: Int) -> Int {
  loans.sum(loan => if loan.borrower == depot { loan.crews } else { 0 })
}

spec fn balance_after(balances: [Balance], loans: [Loan], depot: Int) -> Int {
  (balances.get(depot) else 0) - lent(loans, depot) + borrowed(loans, depot)
}

// Whether these are the balances once the loans are made, and each has only moved toward 0.
spec fn are_left(balances: [Balance], loans: [Loan], left: [Balance]) -> Bool {
  left.size == balances.size and every depot, balance in balances {
    min(balance, 0) <= left[depot] <= max(balance, 0)
      and lent(loans, depot) == max(balance - left[depot], 0)
      and borrowed(loans, depot) == max(left[depot] - balance, 0)
  }
}

// Given the loans before it, this one is from the first depot with most to spare to the first that
// is shortest, and is as large as both allow.
spec fn is_in_turn(balances: [Balance], earlier: [Loan], loan: Loan) -> Bool {
  most = balance_after(balances, earlier, loan.lender)
  least = balance_after(balances, earlier, loan.borrower)
  loan.crews == min(most, -least) and every depot in 0..balances.size {
    balance = balance_after(balances, earlier, depot)
    least <= balance <= most
      and (depot >= loan.lender or balance < most)
      and (depot >= loan.borrower or balance > least)
  }
}

spec fn borrowed_from_partner(loans: [Loan], depot: Int) -> Int {
  loans.sum(loan => if loan.is_from_partner and loan.borrower == depot { loan.crews } else { 0 })
}

spec fn lacks(balances: [Balance], depot: Int) -> Int { max(-(balances.get(depot) else 0), 0) }

// What the depots that are listed before `end` and have this partner lack between them.
spec fn asked_of(balances: [Balance], partners: [Size?], partner: Int, end: Int) -> Int {
  claim result >= 0

  if end <= 0 { return 0 }
  is_asking = partners.get(end - 1) is some(some(named)) and named == partner
  asked_of(balances, partners, partner, end - 1)
    + if is_asking { lacks(balances, end - 1) } else { 0 }
}

// All that a depot lacks, up to what its partner can spare after the depots listed before it.
spec fn due_from_partner(balances: [Balance], partners: [Size?], depot: Int) -> Int {
  some(some(partner)) = partners.get(depot) else return 0
  spare = (balances.get(partner) else 0) - asked_of(balances, partners, partner, depot)
  min(lacks(balances, depot), max(spare, 0))
}

// Partners' loans come first, in their borrowers' order, and each is from its borrower's partner.
spec fn are_partners_first(partners: [Size?], loans: [Loan]) -> Bool {
  every turn, loan in loans {
    if loan.is_from_partner {
      partners.get(loan.borrower) is some(some(partner))
        and partner == loan.lender
        and every earlier in 0..turn {
          loans[earlier].is_from_partner and loans[earlier].borrower < loan.borrower
        }
    }
  }
}

// First each short depot, in order, borrows what it lacks from its partner, as far as the partner
// can spare it. Then the depot that's shortest borrows from the one with most to spare, until
// either kind runs out. A tie goes to the depot that's listed first.
pub fn propose(balances: [Balance], partners: [Size?]) -> List<Loan> {
  require partners.size == balances.size

  // Every loan is of at least one crew, from a depot with some to spare to one that's short.
  claim every loan in result {
    loan.lender < balances.size
      and loan.borrower < balances.size
      and loan.crews >= 1
      and balances[loan.lender] > 0
      and balances[loan.borrower] < 0
  }

  // No depot lends more than it can spare, or borrows more than it lacks.
  claim every depot, balance in balances {
    lent(result, depot) <= max(balance, 0) and borrowed(result, depot) <= max(-balance, 0)
  }

  // No depot is left short while another has a crew to spare.
  claim (every depot in 0..balances.size { balance_after(balances, result, depot) >= 0 })
    or (every depot in 0..balances.size { balance_after(balances, result, depot) <= 0 })

  claim are_partners_first(partners, result)
  claim every depot in 0..balances.size {
    borrowed_from_partner(result, depot) == due_from_partner(balances, partners, depot)
  }

  claim every turn, loan in result {
    loan.is_from_partner or is_in_turn(balances, result[..turn], loan)
  }

  var loans = List<Loan>(), left = copy balances
  for borrower, partner in partners {
    invariant are_left(balances, loans, left)
    invariant every loan in loans { loan.is_from_partner and loan.borrower < borrower }
    invariant every depot, balance in balances {
      if balance > 0 {
        left[depot] == max(balance - asked_of(balances, partners, depot, borrower), 0)
      }
    }

    invariant every depot in 0..balances.size {
      borrowed_from_partner(loans, depot)
        == if depot < borrower { due_from_partner(balances, partners, depot) } else { 0 }
    }

    lender = partner else continue
    if left[lender] > 0 and left[borrower] < 0 {
      loans.push(lend(edit left, lender, borrower, is_from_partner: true))
    }
  }

  loop {
    invariant are_left(balances, loans, left)
    invariant every turn, loan in loans {
      loan.is_from_partner or is_in_turn(balances, loans[..turn], loan)
    }

    lender = left.find_max_by(balance => balance) else break
    borrower = left.find_min_by(balance => balance) else break
    if left[lender] <= 0 or left[borrower] >= 0 { break }

    loans.push(lend(edit left, lender, borrower, is_from_partner: false))
  }

  loans
}

// Lends all that the borrower lacks, unless that would leave the lender short.
fn lend(edit left: [Balance], lender: Size, borrower: Size, is_from_partner: Bool) -> Loan {
  crews = min(left[lender], -left[borrower])
  left[lender] -= crews
  left[borrower] += crews
  Loan { lender, borrower, crews, is_from_partner }
}
