// Makes depots and their duties from the rows of the planners' two files.
import unicode
import ./columns { DepotRow, DutyRow }
import ./csv_file { invalid, parse_rows }
import ./depots { Day, Depot, Duty }

spec fn is_same_name(a: Str, b: Str) -> Bool { unicode.name_key(a) == unicode.name_key(b) }

pub spec fn have_own_names(all_depots: [Depot]) -> Bool {
  every later, depot in all_depots {
    every earlier in 0..later { not is_same_name(all_depots[earlier].name, depot.name) }
  }
}

spec fn is_depot_in(row: DepotRow, depot: Depot) -> Bool {
  depot.name == row.depot
    and depot.crews == row.crews
    and depot.min_rest == row.min_rest
    and depot.max_duties == row.max_duties
    and depot.max_minutes == row.max_minutes
    and depot.max_run == row.max_run
}

// Whether this line's `borrows_from` names the depot at that position, and not its own. An empty
// cell names none.
spec fn names_partner(rows: [(Size, DepotRow)], at: Int, partner: Int?) -> Bool {
  (_, row) = rows.get(at) else return false
  name = row.borrows_from else return partner is none
  partner is some(position)
    and position != at
    and rows.get(position) is some((_, named))
    and is_same_name(named.depot, name)
}

// Whether these are the file's depots, in its order and with its numbers and partners.
pub spec fn are_depots_of(text: Str, all_depots: [Depot]) -> Bool {
  parse_rows<DepotRow>(text) returns rows
    and rows.size == all_depots.size
    and every at, depot in all_depots {
      is_depot_in(rows[at].1, depot) and names_partner(rows, at, depot.partner)
    }
}

// Each name's key, with the position of the first depot that has it.
fn positions_by_name(all_depots: [Depot]) -> Map<Text, Size> {
  claim every key, position in result {
    position < all_depots.size and unicode.name_key(all_depots[position].name) == key
  }

  claim every at, depot in all_depots {
    result.get(unicode.name_key(depot.name)) is some(first) and first <= at
  }

  var positions = Map<Text, Size>()
  for at, depot in all_depots {
    invariant every key, position in positions {
      position < at and unicode.name_key(all_depots[position].name) == key
    }

    invariant every done in 0..at {
      positions.get(unicode.name_key(all_depots[done].name)) is some(first) and first <= done
    }

    _ = positions.get_or_insert(unicode.name_key(depot.name), at)
  }

  positions
}

fn depot_from(row: DepotRow) -> Depot {
  Depot {
    name: row.depot,
    crews: row.crews,
    min_rest: row.min_rest,
    max_duties: row.max_duties,
    max_minutes: row.max_minutes,
    max_run: row.max_run,
  }
}

// Returns the depots in the file's order, with no duties yet.
pub fn parse_depots(text: Str) -> List<Depot> {
  claim if succeeds { are_depots_of(text, result) and have_own_names(result) }
  claim if succeeds {
    every depot in result { depot.duties.is_empty() }
  }

  claim if fails and parse_rows<DepotRow>(text) returns rows {
    (any later in 0..rows.size {
      any earlier in 0..later { is_same_name(rows[earlier].1.depot, rows[later].1.depot) }
    })
      or any at, (_, row) in rows {
        row.borrows_from is not none
          and every position in 0..rows.size { not names_partner(rows, at, position) }
      }
  }

  rows = parse_rows<DepotRow>(text)
  var found = rows.map(((_, row)) => depot_from(row))
  positions = positions_by_name(found)
  for at, (line, row) in rows {
    if positions.get(unicode.name_key(row.depot)) != at {
      fail invalid(line, "depot {row.depot} is listed twice")
    }
  }

  for at, (line, row) in rows {
    // The depots so far have their partners, and nothing else has changed.
    invariant every position, depot in found {
      is_depot_in(rows[position].1, depot)
        and if position < at {
          names_partner(rows, position, depot.partner)
        } else {
          depot.partner is none
        }
    }

    name = row.borrows_from else continue
    partner = positions.get(unicode.name_key(name))
      else fail invalid(line, "partner {name} isn't in the depots file")
    if partner == at {
      fail invalid(line, "depot {row.depot} can't be its own partner")
    }

    found[at].partner = partner
  }

  found
}

spec fn duty_in(row: DutyRow) -> Duty? {
  if row.sign_on >= row.sign_off { return none }
  Duty { name: row.duty, day: row.day, sign_on: row.sign_on, sign_off: row.sign_off }
}

// The duties of the lines that name this depot, in order.
spec fn duties_at(name: Str, rows: [(Size, DutyRow)]) -> List<Duty> {
  (_, row) = rows.last() else return []
  earlier = duties_at(name, rows[..rows.size - 1])
  if is_same_name(row.depot, name) and duty_in(row) is some(duty) {
    earlier + [duty]
  } else {
    earlier
  }
}

spec fn is_short_enough(row: DutyRow, depot: Depot) -> Bool {
  if depot.max_minutes is some(most) { row.sign_off - row.sign_on <= most }
}

// Whether this line names a depot, has a duty that fits in one of its rows, and doesn't repeat an
// earlier line's.
spec fn is_acceptable(rows: [(Size, DutyRow)], at: Int, all_depots: [Depot]) -> Bool {
  (_, row) = rows.get(at) else return false
  (any depot in all_depots {
    is_same_name(row.depot, depot.name) and is_short_enough(row, depot)
  })
    and row.sign_on < row.sign_off
    and every earlier in 0..at {
      not (is_same_name(rows[earlier].1.duty, row.duty) and rows[earlier].1.day == row.day)
    }
}

// Whether each of the file's duties is at its own depot, once and unchanged, and there are no
// others.
pub spec fn have_duties_of(text: Str, all_depots: [Depot]) -> Bool {
  parse_rows<DutyRow>(text) returns rows
    and (every at in 0..rows.size { is_acceptable(rows, at, all_depots) })
    and (every depot in all_depots { depot.duties == duties_at(depot.name, rows) })
    and all_depots.sum(depot => depot.duties.size) == rows.size
}

// No two crews are sent to work the same duty, whether they're from one depot or from two.
pub spec fn share_no_duty(all_depots: [Depot]) -> Bool {
  every a, one in all_depots {
    every b, other in all_depots {
      every i, first in one.duties {
        every j, second in other.duties {
          if is_same_name(first.name, second.name) and first.day == second.day { a == b and i == j }
        }
      }
    }
  }
}

spec fn differ_only_in_duties(a: [Depot], b: [Depot]) -> Bool {
  a.size == b.size and every at, depot in a {
    Depot { ..depot, duties: [] } == Depot { ..b[at], duties: [] }
  }
}

// Gives each duty in the file to its depot. A duty is known by its name and day, and one that two
// depots both listed would end up in two links.
pub fn add_duties(edit all_depots: [Depot], text: Str) {
  proved require have_own_names(all_depots)
    and every depot in all_depots { depot.duties.is_empty() }
  claim differ_only_in_duties(all_depots, old all_depots)
  claim if succeeds {
    have_duties_of(text, all_depots) and share_no_duty(all_depots)
  }

  claim if fails and parse_rows<DutyRow>(text) returns rows {
    any at in 0..rows.size { not is_acceptable(rows, at, old all_depots) }
  }

  rows = parse_rows<DutyRow>(text)
  positions = positions_by_name(all_depots)
  var seen = Set<(Text, Day)>()
  for at, (line, row) in rows {
    invariant every done in 0..at { is_acceptable(rows, done, old all_depots) }
    invariant every depot in all_depots { depot.duties == duties_at(depot.name, rows[..at]) }
    invariant all_depots.sum(depot => depot.duties.size) == at
    invariant share_no_duty(all_depots)
    invariant every depot in all_depots {
      every duty in depot.duties { seen.has((unicode.name_key(duty.name), duty.day)) }
    }

    invariant every key: (Text, Day) {
      seen.has(key) == any done in 0..at {
        (unicode.name_key(rows[done].1.duty), rows[done].1.day) == key
      }
    }

    position = positions.get(unicode.name_key(row.depot))
      else fail invalid(line, "depot {row.depot} isn't in the depots file")
    if row.sign_off <= row.sign_on {
      fail invalid(line, "sign_off has to be after sign_on (add 1440 for the next day)")
    }

    if not seen.add((unicode.name_key(row.duty), row.day)) {
      fail invalid(line, "duty {row.duty} is listed twice on {row.day}")
    }

    duty = Duty { name: row.duty, day: row.day, sign_on: row.sign_on, sign_off: row.sign_off }
    all_depots[position].check_length(duty) catch e { fail invalid(line, "{e}") }
    all_depots[position].duties.push(duty)
  }
}
