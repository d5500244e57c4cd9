import ./depots { Depot, MaxDuties, Name }
import ./links { Slot }
import ./samples { built, duty, three_rows, timed_out }

test "the summary has every depot, the loans and the failures" {
  roster = Roster.merge([
    built("Ashford", 5, three_rows()),
    timed_out("Deal", 9),
    built("Dover", 0, three_rows()),
    built("Hythe", 2, three_rows()),
  ])
  expect summary(roster) == """
    Depot    Duties  Crews  Rows  Lends  Borrows  Result
    Ashford       3      5     3      2        0  covered
    Deal          3      9     -      -        -  builder failed
    Dover         3      0     3      0        2  1 short
    Hythe         3      2     3      0        0  1 short

    Proposed loans:
      Ashford lends 2 crews to Dover

    Failed, and left out of the roster:
      Deal: its builder ran past the time limit

    """
}

test "a failed depot borrows nothing, even if it has no crews" {
  expect summary(Roster.merge([built("Rye", 2, []), timed_out("Deal", 0)])) == """
    Depot  Duties  Crews  Rows  Lends  Borrows  Result
    Rye         0      2     0      0        0  2 spare
    Deal        3      0     -      -        -  builder failed

    Failed, and left out of the roster:
      Deal: its builder ran past the time limit

    """
}

// Another builder's link, which has a row for each Monday duty and then some empty ones.
fn padded(name: Name, max_duties: MaxDuties?, duty_count: Size, rows: Size) -> Outcome {
  duties = List.filled(duty_count, duty(:mon, 0, 480))
  var slots = List<Slot>.filled(rows * 7, none)
  for position in 0..duty_count { slots[position * 7] = position }
  :built(Link.checked(Depot { name, crews: 10, min_rest: 720, max_duties, duties }, slots))
}

test "a depot is listed if it has a limit, over eight duties and more rows than its floor" {
  roster = Roster.merge([
    padded("Rye", 5, 9, 10),
    padded("Lydd", none, 9, 10),
    padded("Hythe", 5, 8, 10),
    padded("Dover", 5, 9, 9),
    timed_out("Deal", 9),
    padded("Ashford", 7, 10, 12),
  ])
  expect summary(roster) == """
    Depot    Duties  Crews  Rows  Lends  Borrows  Result
    Rye           9     10    10      0        0  covered
    Lydd          9     10    10      0        0  covered
    Hythe         8     10    10      0        0  covered
    Dover         9     10     9      1        0  covered
    Deal          3      9     -      -        -  builder failed
    Ashford      10     10    12      0        1  1 short

    Proposed loans:
      Dover lends 1 crew to Ashford

    May have more rows than needed:
      Rye: 10 rows, and no link has fewer than 9
      Ashford: 12 rows, and no link has fewer than 10

    Failed, and left out of the roster:
      Deal: its builder ran past the time limit

    """
}
