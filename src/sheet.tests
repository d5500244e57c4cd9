import ./depots { Duty }
import ./samples { built, duty, timed_out }

test "the roster has each link's rows, and nothing of a failed depot" {
  ashford = built("Ashford, Kent", 2, [duty(:mon, 300, 780), duty(:sun, 900, 1380)])
  dover = built("Dover", 1, [duty(:wed, 0, 60)])
  expect roster_csv(Roster.merge([ashford, timed_out("Deal", 1), built("Rye", 1, []), dover]))
    == """
      depot,row,mon,tue,wed,thu,fri,sat,sun
      "Ashford, Kent",1,mon-300,,,,,,sun-900
      "Ashford, Kent",2,,,,,,,
      Dover,1,,,wed-0,,,,

      """
}

test "a spreadsheet won't run a name as a formula" {
  formula = Duty { ..duty(:mon, 0, 60), name: "=1+1" }
  expect roster_csv(Roster.merge([built("Dover", 1, [formula])])).contains("'=1+1")
}
