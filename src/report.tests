import ./samples { built, three_rows, timed_out }

test "the summary has every depot, the loans and the failures" {
  roster = Roster.merge([
    built("Ashford", 5, three_rows()),
    timed_out("Deal", 9),
    built("Dover", 0, three_rows()),
    built("Hythe", 2, three_rows()),
  ])
  expect summary(roster) == """
    Depot    Duties  Crews  Rows  Lends  Borrows  Result
    Ashford       3      5     3      2        0  covered
    Deal          3      9     -      -        -  builder failed
    Dover         3      0     3      0        2  1 short
    Hythe         3      2     3      0        0  1 short

    Proposed loans:
      Ashford lends 2 crews to Dover

    Failed, and left out of the roster:
      Deal: its builder ran past the time limit

    """
}

test "a failed depot borrows nothing, even if it has no crews" {
  expect summary(Roster.merge([built("Rye", 2, []), timed_out("Deal", 0)])) == """
    Depot  Duties  Crews  Rows  Lends  Borrows  Result
    Rye         0      2     0      0        0  2 spare
    Deal        3      0     -      -        -  builder failed

    Failed, and left out of the roster:
      Deal: its builder ran past the time limit

    """
}
