import ./builder
import ./depots { Depot, Duty, Name }
import ./outcomes { Outcome }
import ./samples { duty }

fn built(name: Name, crews: Size, duties: [Duty]) -> Outcome {
  depot = Depot { name, crews, min_rest: 720, duties }
  :built(Link.checked(depot, builder.build(depot)))
}

fn three_rows() -> List<Duty> {
  [duty(:mon, 0, 480), duty(:mon, 60, 480), duty(:mon, 90, 480)]
}

fn timed_out(name: Name, crews: Size) -> Outcome {
  :failed(Depot { name, crews, min_rest: 720, duties: three_rows() }, :timed_out)
}

test "the roster has each link's rows, and nothing of a failed depot" {
  ashford = built("Ashford, Kent", 2, [duty(:mon, 300, 780), duty(:sun, 900, 1380)])
  dover = built("Dover", 1, [duty(:wed, 0, 60)])
  expect roster_csv(Roster.merge([ashford, timed_out("Deal", 1), built("Rye", 1, []), dover]))
    == """
      depot,row,mon,tue,wed,thu,fri,sat,sun
      "Ashford, Kent",1,mon-300,,,,,,sun-900
      "Ashford, Kent",2,,,,,,,
      Dover,1,,,wed-0,,,,

      """
}

test "a spreadsheet won't run a name as a formula" {
  formula = Duty { ..duty(:mon, 0, 60), name: "=1+1" }
  expect roster_csv(Roster.merge([built("Dover", 1, [formula])])).contains("'=1+1")
}

test "the summary has every depot, the loans and the failures" {
  roster = Roster.merge([
    built("Ashford", 5, three_rows()),
    timed_out("Deal", 9),
    built("Dover", 0, three_rows()),
    built("Hythe", 2, three_rows()),
  ])
  expect summary(roster) == """
    Depot    Duties  Crews  Rows  Lends  Borrows  Result
    Ashford       3      5     3      2        0  covered
    Deal          3      9     -      -        -  builder failed
    Dover         3      0     3      0        2  1 short
    Hythe         3      2     3      0        0  1 short

    Proposed loans:
      Ashford lends 2 crews to Dover

    Failed, and left out of the roster:
      Deal: its builder ran past the time limit

    """
}

test "a failed depot borrows nothing, even if it has no crews" {
  expect summary(Roster.merge([built("Rye", 2, []), timed_out("Deal", 0)])) == """
    Depot  Duties  Crews  Rows  Lends  Borrows  Result
    Rye         0      2     0      0        0  2 spare
    Deal        3      0     -      -        -  builder failed

    Failed, and left out of the roster:
      Deal: its builder ran past the time limit

    """
}
