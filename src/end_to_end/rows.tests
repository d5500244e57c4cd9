// How many rows a run gives a depot, for its minimum rest and its working limits.
import server/scenarios { CommandResult, run_command, write_file }
import ../main { every_day, expect_summary, plan_command, turn, weekdays, with_tool, write_duties }
import ../samples { depot_columns }

test "the minimum rest is kept across the wrap, even if it's a whole week" with scenarios {
  duties = turn("R1", "Rye", "mon", 300, 780)
    + turn("R2", "Rye", "sun", 900, 1380)
    + turn("D1", "Deal", "mon", 300, 780)
    + turn("D2", "Deal", "sun", 900, 1380)
    + turn("L1", "Lydd", "wed")
  summary = """
    Depot  Duties  Crews  Rows  Lends  Borrows  Result
    Rye         2      2     1      0        0  1 spare
    Deal        2      2     2      0        0  covered
    Lydd        1      2     2      0        0  covered

    """
  expect_summary("{depot_columns}\nRye,2,360\nDeal,2,361\nLydd,2,10080\n", duties, summary)
}

test "a depot has a single link, though two would take a row fewer" with scenarios {
  duties = turn("Early", "Rye", every_day, 300, 1020) + turn("Late", "Rye", every_day, 660, 1380)
  summary = """
    Depot  Duties  Crews  Rows  Lends  Borrows  Result
    Rye        14      2     3      0        0  1 short

    """
  expect_summary("{depot_columns}\nRye,2,720\n", duties, summary)
}

test "a rest of 0 or 60 is kept to the minute" with scenarios {
  duties = turn("R1", "Rye", "mon", 1320, 1800)
    + turn("R2", "Rye", "tue", 420, 900)
    + turn("D1", "Deal", "mon", 1320, 1800)
    + turn("D2", "Deal", "tue", 419, 900)
    + turn("L1", "Lydd", "mon", 1320, 1800)
    + turn("L2", "Lydd", "tue", 360, 900)
  summary = """
    Depot  Duties  Crews  Rows  Lends  Borrows  Result
    Rye         2      2     1      0        0  1 spare
    Deal        2      2     2      0        0  covered
    Lydd        2      2     1      0        0  1 spare

    """
  expect_summary("{depot_columns}\nRye,2,60\nDeal,2,60\nLydd,2,0\n", duties, summary)
}

test "max_duties adds rows, and the loans follow" with scenarios {
  duties = turn("R1", "Rye", "{weekdays} sat")
    + turn("D1", "Deal", every_day)
    + turn("H1", "Hythe", every_day)
    + turn("L1", "Lydd", weekdays)
  summary = """
    Depot  Duties  Crews  Rows  Lends  Borrows  Result
    Rye         6      2     2      0        0  covered
    Deal        7      2     1      1        0  covered
    Hythe       7      1     3      0        1  1 short
    Lydd        5      1     1      0        0  covered

    Proposed loans:
      Deal lends 1 crew to Hythe

    """
  expect_summary(
    "{depot_columns},max_duties\nRye,2,720,5\nDeal,2,720,\nHythe,1,720,3\nLydd,1,720,5\n",
    duties,
    summary,
  )
}

test "a row may reach max_minutes, with its Sunday night counted whole" with scenarios {
  duties = turn("R1", "Rye", "wed thu fri sat sun", 1320, 1800)
    + turn("D1", "Deal", "wed thu fri sat sun", 1320, 1800)
  summary = """
    Depot  Duties  Crews  Rows  Lends  Borrows  Result
    Rye         5      2     1      0        0  1 spare
    Deal        5      2     2      0        0  covered

    """
  expect_summary("{depot_columns},max_minutes\nRye,2,720,2400\nDeal,2,720,2399\n", duties, summary)
}

test "max_run counts across the wrap, and needs a clear day" with scenarios {
  duties = turn("R1", "Rye", "mon tue fri sat sun")
    + turn("D1", "Deal", "mon tue fri sat sun")
    + turn("H1", "Hythe", every_day)
  summary = """
    Depot  Duties  Crews  Rows  Lends  Borrows  Result
    Rye         5      2     1      0        0  1 spare
    Deal        5      2     2      0        0  covered
    Hythe       7      2     2      0        0  covered

    """
  expect_summary(
    "{depot_columns},max_run\nRye,2,720,5\nDeal,2,720,4\nHythe,2,720,13\n",
    duties,
    summary,
  )
}

test "the day after a sign-off past midnight isn't clear" with scenarios {
  duties = turn("R1", "Rye", "{weekdays} sat", 960, 1440)
    + turn("D1", "Deal", "{weekdays} sat", 960, 1441)
    + turn("H1", "Hythe", "mon tue thu fri", 1320, 1800)
    + turn("L1", "Lydd", "mon tue thu fri", 1320, 1800)
  summary = """
    Depot  Duties  Crews  Rows  Lends  Borrows  Result
    Rye         6      2     1      0        0  1 spare
    Deal        6      2     2      0        0  covered
    Hythe       4      2     1      0        0  1 spare
    Lydd        4      2     2      0        0  covered

    """
  expect_summary(
    "{depot_columns},max_run\nRye,2,720,6\nDeal,2,720,6\nHythe,2,720,4\nLydd,2,720,3\n",
    duties,
    summary,
  )
}

test "the summary lists a depot of nine duties that's above its floor" with scenarios {
  duties = turn("R1", "Rye", every_day)
    + turn("R2", "Rye", "mon tue")
    + turn("D1", "Deal", every_day)
    + turn("D2", "Deal", "mon")
  summary = """
    Depot  Duties  Crews  Rows  Lends  Borrows  Result
    Rye         9      8     9      0        1  covered
    Deal        8      9     8      1        0  covered
    Lydd        0      0     0      0        0  covered

    Proposed loans:
      Deal lends 1 crew to Rye

    May have more rows than needed:
      Rye: 9 rows, and no link has fewer than 5

    """
  expect_summary(
    "{depot_columns},max_minutes\nRye,8,720,900\nDeal,9,720,900\nLydd,0,720,900\n",
    duties,
    summary,
  )
}

test "an ordinary week of 191 duties reaches its floor" with scenarios {
  // Each turn is worked on every weekday, and on these days of the weekend.
  turns: [(Int, Int, Str)] = [
    (796, 1331, "sat sun"),
    (879, 1299, "sat sun"),
    (328, 886, "sat"),
    (787, 1333, "sat sun"),
    (443, 969, ""),
    (1275, 1780, ""),
    (609, 1179, "sun"),
    (1291, 1814, "sat sun"),
    (952, 1502, "sat sun"),
    (605, 1173, "sat sun"),
    (918, 1397, "sat sun"),
    (948, 1369, "sat"),
    (401, 944, ""),
    (585, 1005, "sat"),
    (354, 819, "sat sun"),
    (1367, 1805, "sat sun"),
    (808, 1275, "sat sun"),
    (1294, 1789, "sat sun"),
    (859, 1327, "sat sun"),
    (400, 921, "sat"),
    (953, 1429, ""),
    (447, 968, "sat"),
    (431, 863, "sat"),
    (670, 1123, "sat"),
    (421, 971, "sat sun"),
    (322, 868, "sat"),
    (784, 1276, "sat sun"),
    (414, 902, "sat"),
    (916, 1396, "sat sun"),
    (522, 1071, "sun"),
  ]
  var duties = ""
  for number, (sign_on, sign_off, weekend) in turns {
    duties += turn("As{number}", "Ashford", "{weekdays} {weekend}", sign_on, sign_off)
  }

  summary = """
    Depot    Duties  Crews  Rows  Lends  Borrows  Result
    Ashford     191     42    39      0        0  3 spare

    """
  expect_summary(
    "{depot_columns},max_duties,max_minutes,max_run\nAshford,42,720,5,2640,6\n",
    duties,
    summary,
  )
}

test "with time to spare, hard limits get the whole search" with scenarios {
  var duties = ""
  for k in 0..100 {
    sign_on = [360, 840, 1320][k % 3]
    duties += turn("D{k}", "Ashford", every_day.words().list()[k % 7], sign_on, sign_on + 540)
  }

  summary = """
    Depot    Duties  Crews  Rows  Lends  Borrows  Result
    Ashford     100     26    25      0        0  1 spare

    May have more rows than needed:
      Ashford: 25 rows, and no link has fewer than 21

    """
  with_tool(() => {
    write_file(
      "depots.csv",
      "{depot_columns},max_duties,max_minutes,max_run\nAshford,26,720,5,2640,6\n",
    )
    write_duties(duties)
    expect run_command("{plan_command} --time-limit 8s") == CommandResult { stdout: summary }
  })
}
