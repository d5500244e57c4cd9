// `roster link`, which is the built-in builder as a program.
import server/scenarios { CommandResult, run_command }
import ../main { with_tool }

test "link answers one depot's request" with scenarios {
  duty = `{"name":"A1","day":"tue","sign_on":360,"sign_off":840}`
  request = `{"name":"Ashford","crews":1,"min_rest":720,"duties":[` + duty + "]}"
  with_tool(() => {
    expect run_command("link", input: request)
      == CommandResult { stdout: `{"rows":[[null,0,null,null,null,null,null]]}` + "\n" }

    cut_short = run_command("link", input: request.first_bytes(60))
    expect cut_short.exit_code == 2 and cut_short.stdout == ""
  })
}

test "link takes a rest of under an hour" with scenarios {
  duty = `{"name":"R1","day":"tue","sign_on":360,"sign_off":840}`
  request = `{"name":"Rye","crews":1,"min_rest":12,"duties":[` + duty + "]}"
  with_tool(() => {
    expect run_command("link", input: request)
      == CommandResult { stdout: `{"rows":[[null,0,null,null,null,null,null]]}` + "\n" }
  })
}

test "link refuses a time to search until that it can't read" with scenarios {
  request = `{"name":"Rye","crews":1,"min_rest":720}`
  with_tool(() => {
    result = run_command("ROSTER_SEARCH_UNTIL=soon link", input: request)
    expect result.exit_code == 2 and result.stderr.contains("ROSTER_SEARCH_UNTIL")
  })
}

test "link refuses a bad limit" with scenarios {
  column: Str = each("max_duties", "max_minutes", "max_run")
  limit: Str = each("0", "10081", "1.5", `"5"`)
  request = `{"name":"Rye","crews":1,"min_rest":720,` + "\"{column}\":{limit}}"
  with_tool(() => {
    result = run_command("link", input: request)
    expect result.exit_code == 2 and result.stdout == "" and result.stderr.contains(column)
  })
}
