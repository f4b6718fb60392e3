// These tests run the real main on a simulated machine.
import server/scenarios { CommandResult, run_command, start_command }

const plan_text = """
  kind,time_ms,marker,hand,word
  block,,,left,
  trial,1000,11,,red
  trial,2000,11,,red
  block,,,right,
  trial,4000,12,,blue
  trial,5000,11,both,green

  """

fn with_tool(scene: fn()) {
  scenarios.run(main, autostart: false, files: [("plan.csv", plan_text)], scene)
}

fn refusal(exit_code: u8, messages: [Str]) -> CommandResult {
  CommandResult { exit_code, stderr: messages.map(message => "trigline: {message}\n").join("") }
}

test "schedule prints the markers at their times, with messages around them" with scenarios {
  with_tool(() => {
    outcome = run_command("schedule plan.csv --hold 4ms --rest 1500us")
    expect outcome.exit_code == 0 and outcome.stderr == ""
    expect outcome.stdout.lines().filter(line => line.ends_with(",marker"))
      == ["1000,11,marker", "2000,11,marker", "4000,12,marker", "5000,11,marker"]
    expect outcome.stdout.contains(
      "\n994.5,131,header\n998.5,0,rest\n1000,11,marker\n1004,0,rest\n1005.5,130,details\n"
    )
  })
}

test "schedule prints nothing if there's no room, and says how much is needed" with scenarios {
  with_tool(() => {
    // The first header has 28 values, and the first trial has a marker and 18 more.
    expect run_command("schedule plan.csv --hold 30ms --rest 30ms") == refusal(1, [
      "line 3: no room before this marker, which needs 680 ms more",
      "line 4: no room before this marker, which needs 140 ms more",
      "line 6: no room before this marker, which needs 880 ms more",
      "line 7: no room before this marker, which needs 200 ms more",
    ])
  })
}

test "schedule refuses bad input with 2" with scenarios {
  with_tool(() => {
    expect run_command("schedule -", input: "kind,time_ms,marker\nblock,,\ntrial,900,200\n")
      == refusal(2, ["line 3: marker has to be a whole number from 1 to 127"])
    expect run_command("schedule x") == refusal(2, [`"x": no such file or folder`])
    expect run_command("schedule -", input: [255]).exit_code == 2
    expect run_command("schedule plan.csv --rest 0ms").exit_code == 2
    expect run_command("--help").stdout.contains("usage")
  })
}

test "a reader that goes away ends the tool with 141" with scenarios {
  with_tool(() => {
    process = start_command("schedule plan.csv")
    process.close_output()
    expect process.wait_for_exit(1m) == 141
  })
}
