// Tests the `schedule` and `simulate` commands.
import server/scenarios { CommandResult, run_command, start_command }
import ./main { as_text, decoded, refusal, simulated, with_tool, word_plan, word_table }
import ./test_wire { WirePlan }

const quiet_plan = "kind,time_ms,marker,quiet_ms,word\nblock,,,1200,a\ntrial,1000,11,,\n"

type Millis = Decimal(3)

fn written(time: Millis) -> Text { time.text().without_trailing_zeros() }

// A schedule's rows for values that are sent back to back.
fn writes(start_ms: Millis, role: Str, values: [u8], hold: Millis = 10, rest: Millis = 10) -> Text {
  var rows = "", time = start_ms
  for value in values {
    rows.add("{written(time)},{value},{role}\n{written(time + hold)},0,rest\n")
    time += hold + rest
  }

  rows
}

test "schedule prints the markers at their times, with messages around them" with scenarios {
  with_tool(() => {
    outcome = run_command("schedule plan.csv --hold 4ms --rest 1500us")
    expect outcome.exit_code == 0 and outcome.stderr == ""
    expect outcome.stdout.lines().filter(line => line.ends_with(",marker"))
      == ["1000,11,marker", "2000,11,marker", "4000,12,marker", "5000,11,marker"]
    expect outcome.stdout.contains(
      "\n994.5,131,header\n998.5,0,rest\n1000,11,marker\n1004,0,rest\n1005.5,130,details\n"
    )
  })
}

test "a plan's columns may be in any order, and its first header may start at time 0"
    with scenarios {
  with_tool(() => {
    input = """
      marker,kind,word,time_ms
      ,block,a,
      1,plain,,104.5
      11,trial,"é,",110
      12,trial,a,233.333

      """
    sent = WirePlan { id: [238, 249, 196], trials: 2 }
    rows: List<(Millis, Str, List<u8>)> = [
      (0, "header", sent.header(1, values: ["a"], crc: "191 207 181 163 181")),
      (104.5, "marker", [1]),
      (110, "marker", [11]),
      (115.5, "details", sent.trial(1, values: ["é,"], crc: "174 179 181 241 196")),
      (233.333, "marker", [12]),
      (238.833, "details", sent.trial(2, marker: 12, crc: "187 171 206 234 181")),
    ]

    stdout = "time_ms,value,role\n"
      + rows.map(((time, role, values)) => writes(time, role, values, hold: 4, rest: 1.5)).join("")
    expect run_command("schedule - --hold 4ms --rest 1500us", input: input)
      == CommandResult { stdout }
  })
}

test "details wait for their quiet time, which is inherited and may hold plain markers"
    with scenarios {
  with_tool(() => {
    input = "{quiet_plan}plain,1100,2,,\nplain,2180,3,,\ntrial,3000,11,0,b\ntrial,4000.5,12,5,\n"
    sent = WirePlan { id: [167, 225, 180], trials: 3 }
    stdout = "time_ms,value,role\n"
      + writes(620, "header", sent.header(1, values: ["a"], crc: "165 219 194 204 252"))
      + writes(1000, "marker", [11])
      + writes(1100, "marker", [2])
      + writes(2180, "marker", [3])
      + writes(2200, "details", sent.trial(1, quiet_ms: 1200, crc: "166 161 247 169 248"))
      + writes(3000, "marker", [11])
      + writes(3020, "details", sent.trial(2, values: ["b"], crc: "173 207 178 237 192"))
      + writes(4000.5, "marker", [12])
      + writes(
        4020.5,
        "details",
        sent.trial(3, marker: 12, quiet_ms: 5, crc: "173 211 219 253 198"),
      )
    expect run_command("schedule -", input: input) == CommandResult { stdout }
  })
}

test "a cell of direction marks inherits, and a word keeps its own" with scenarios {
  with_tool(() => {
    input = """
      kind,time_ms,marker,word
      block,,,RED
      trial,1000,11,\u{200f}
      trial,2000,11,\u{202a} \u{61c}\u{fe0f}\u{202c}
      trial,3000,11,\u{200f}A

      """
    expect decoded(simulated(input)) == CommandResult {
      stdout: word_table([
        "1000,1002,11,1,1,ok,RED",
        "2000,2002,11,1,2,ok,RED",
        "3000,3002,11,1,3,ok,\u{200f}A",
      ]),
    }

    sent = WirePlan { id: [198, 160, 230], trials: 3 }
    stdout = "time_ms,value,role\n"
      + writes(580, "header", sent.header(1, values: ["RED"], crc: "192 212 208 164 242"))
      + writes(1000, "marker", [11])
      + writes(1020, "details", sent.trial(1, crc: "205 254 164 183 225"))
      + writes(2000, "marker", [11])
      + writes(2020, "details", sent.trial(2, crc: "198 227 162 168 194"))
      + writes(3000, "marker", [11])
      + writes(3020, "details", sent.trial(3, values: ["\u{200f}A"], crc: "208 189 168 190 193"))
    expect run_command("schedule -", input: input) == CommandResult { stdout }
  })
}

test "schedule prints nothing if there's no room, and says how much is needed" with scenarios {
  with_tool(() => {
    // The first header has 28 values, and the first trial has a marker and 18 more.
    expect run_command("schedule plan.csv --hold 30ms --rest 30ms") == refusal(1, [
      "line 3: no room before this marker, which needs 680 ms more",
      "line 4: no room before this marker, which needs 140 ms more",
      "line 6: no room before this marker, which needs 880 ms more",
      "line 7: no room before this marker, which needs 200 ms more",
    ])
  })
}

test "schedule refuses a plain marker that runs into the details, or a header before them"
    with scenarios {
  with_tool(() => {
    expect run_command("schedule -", input: "{quiet_plan}plain,2180.001,2,,\n")
      == refusal(1, ["line 3: no room before this trial's details, which need 0.001 ms more"])

    input = "{quiet_plan}block,,,,b\nplain,2000,1,,\ntrial,3000,11,,\n"
    expect run_command("schedule -", input: input)
      == refusal(1, ["line 5: no room before this marker, which needs 880 ms more"])
  })
}

test "a long message with the longest timing is refused, and doesn't overflow" with scenarios {
  with_tool(() => {
    input = word_plan(["block,,,{"x".repeat(6000)}", "trial,5,1,"])
    expect run_command("schedule - --hold 60s --rest 60s", input: input)
      == refusal(1, ["line 3: no room before this marker, which needs 722159995 ms more"])
    expect run_command("schedule - --hold 1000000000s --rest 1000000000s", input: input).exit_code
      == 2
  })
}

test "schedule refuses bad input with 2" with scenarios {
  with_tool(() => {
    expect run_command("schedule -", input: "kind,time_ms,marker\nblock,,\ntrial,900,200\n")
      == refusal(2, ["line 3: marker has to be a whole number from 1 to 127"])
    expect run_command("schedule x") == refusal(2, [`"x": no such file or folder`])
    expect run_command("schedule -", input: [255]).exit_code == 2
    expect run_command("schedule plan.csv --rest 0ms").exit_code == 2
    expect run_command("--help").stdout.contains("usage")
  })
}

test "schedule refuses a plan whose second trial has a plain marker's number" with scenarios {
  with_tool(() => {
    input = "kind,time_ms,marker\nblock,,\ntrial,1000,11\ntrial,2000,22\nplain,3000,22\n"
    expect run_command("schedule -", input: input)
      == refusal(2, ["line 5: marker 22 can't be both plain and a trial's"])
  })
}

test "a reader that goes away ends the tool with 141" with scenarios {
  with_tool(() => {
    process = start_command("schedule plan.csv")
    process.close_output()
    expect process.wait_for_exit(1m) == 141
  })
}

test "simulate shows whether a sampling rate is enough" with scenarios {
  with_tool(() => {
    schedule_text = run_command("schedule plan.csv").stdout
    fast = run_command("simulate - --rate 500", input: schedule_text)
    expect fast.exit_code == 0
    outcome = run_command("decode -", input: fast.stdout)
    expect outcome.exit_code == 0 and outcome.stdout.lines()[1] == "500,502,11,1,1,ok,left,red"

    slow = run_command("simulate - --rate 250", input: schedule_text)
    expect run_command("decode -", input: slow.stdout).exit_code == 1
    expect run_command("simulate plan.csv --rate 500")
      == refusal(2, ["line 1: a schedule has to have the columns time_ms and value"])
  })
}

test "simulate changes the lowest line first, and stops a second after the last write"
    with scenarios {
  with_tool(() => {
    input = "time_ms,value,role\n250,6,marker\n600,0,rest\n800,5,marker\n1000.001,0,rest\n"
    samples = [0, 0, 0, 2, 6, 6, 4, 0, 1, 5, 5, 4] + List.filled(9, u8(0))
    expect run_command("simulate - --rate 10 --glitch 1", input: input)
      == CommandResult { stdout: "{as_text(samples)}\n" }
  })
}
