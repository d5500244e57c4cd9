// These tests run the real main on a simulated machine.
import server/scenarios { CommandResult, run_command }

fn with_tool(scene: fn()) { scenarios.run(main, autostart: false, scene) }

test "link answers one depot's request" with scenarios {
  duty = `{"name":"A1","day":"tue","sign_on":360,"sign_off":840}`
  request = `{"name":"Ashford","crews":1,"min_rest":720,"duties":[` + duty + "]}"
  with_tool(() => {
    expect run_command("link", input: request)
      == CommandResult { stdout: `{"rows":[[null,0,null,null,null,null,null]]}` + "\n" }

    cut_short = run_command("link", input: request.first_bytes(60))
    expect cut_short.exit_code == 2 and cut_short.stdout == ""
  })
}
