// Merges the depots' outcomes into one roster, with the loans between them.
import ./loans { Balance, Loan, borrowed, lent }
import ./outcomes { Outcome }

// A loan names each depot by its position in `outcomes`.
pub type Roster { pub readonly outcomes: List<Outcome>, pub readonly loans: List<Loan> }
  claim every loan in @loans {
    loan.lender < @outcomes.size and loan.borrower < @outcomes.size and loan.crews >= 1
  }
  claim every position, outcome in @outcomes {
    is_safe(outcome, lent(@loans, position), borrowed(@loans, position))
  }
  // No depot borrows more than it lacks.
  claim every position, outcome in @outcomes {
    borrowed(@loans, position) <= max(-spare_crews(outcome, [], position), 0)
  }
  // A loan that's marked as a partner's is from its borrower's own partner.
  claim every loan in @loans {
    if loan.is_from_partner { @outcomes[loan.borrower].depot().partner == loan.lender }
  }
  // No depot is left short while another has a crew to spare.
  claim (every position, outcome in @outcomes { spare_crews(outcome, @loans, position) >= 0 })
    or (every position, outcome in @outcomes { spare_crews(outcome, @loans, position) <= 0 })

// The crews that a depot has beyond one for each row, once these loans are made. It's negative if
// the depot is short.
pub spec fn spare_crews(outcome: Outcome, made: [Loan], position: Int) -> Int {
  :built(link) = outcome else return 0
  link.depot.crews - lent(made, position) + borrowed(made, position) - link.slots.size / 7
}

// A lender keeps a crew for each row of its own link, and a failed depot has no part in any loan.
spec fn is_safe(outcome: Outcome, crews_lent: Int, crews_borrowed: Int) -> Bool {
  match outcome {
    :built(link) => crews_lent == 0 or (link.depot.crews - crews_lent) * 7 >= link.slots.size
    :failed(_, _) => crews_lent == 0 and crews_borrowed == 0
  }
}

pub fn Roster.merge(all_outcomes: [Outcome]) -> Roster {
  claim result.outcomes == all_outcomes

  partners = all_outcomes.map(outcome => outcome.depot().partner)
  Roster { outcomes: all_outcomes, loans: loans.propose(all_outcomes.map(balance), partners) }
}

pub fn Roster.failed_depots(self) -> List<Text> {
  claim result.size == @outcomes.count(outcome => outcome is :failed(_, _))
  claim every outcome in @outcomes {
    if outcome is :failed(depot, _) { result.has(depot.name) }
  }

  @outcomes.filter(outcome => outcome is :failed(_, _)).map(outcome => copy outcome.depot().name)
}

// Nobody knows what a failed depot needs, so it neither lends nor borrows.
fn balance(outcome: Outcome) -> Balance {
  match outcome {
    :built(link) => link.depot.crews - link.row_count()
    :failed(_, _) => 0
  }
}
