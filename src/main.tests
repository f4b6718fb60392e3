// These tests run the real main on a simulated machine.
import server/scenarios { CommandResult, run_command }
import ./test_wire { WirePlan }

pub const plan_text = """
  kind,time_ms,marker,hand,word
  block,,,left,
  trial,1000,11,,red
  trial,2000,11,,red
  block,,,right,
  trial,4000,12,,blue
  trial,5000,11,both,green

  """

pub const full_table = table_of(
  ["hand", "word"],
  [
    "1000,1000,11,1,1,ok,left,red",
    "2000,2000,11,1,2,ok,left,red",
    "4000,4000,12,2,3,ok,right,blue",
    "5000,5000,11,2,4,ok,both,green",
  ],
)

pub fn word_plan(rows: [Str]) -> Text { "kind,time_ms,marker,word\n{rows.join("\n")}\n" }

pub const two_trials = word_plan(["block,,,", "trial,500,22,RED", "trial,1000,22,BLUE"])

pub const abc_plan =
  word_plan(["block,,,", "trial,1000,11,A", "trial,3000,11,B", "trial,5000,11,C"])

pub fn with_tool(scene: fn()) {
  scenarios.run(main, autostart: false, files: [("plan.csv", plan_text)], scene)
}

// What an amplifier would record of the schedule, at one sample a millisecond with no glitches.
pub fn recording_of(plan_file: Str) -> List<u8> {
  outcome = run_command("schedule -", input: plan_file)
  expect outcome.exit_code == 0

  var samples = List<u8>(), value: u8 = 0
  for line in outcome.stdout.lines()[1..] {
    cells = line.split(',').list()
    samples.grow_to(cells[0].to_int() else panic("times are whole"), value)
    value = u8(cells[1].to_int() else panic("values are numbers"))
  }

  samples + List.filled(10, u8(0))
}

// What `simulate` records of this plan at 1000 Hz.
pub fn simulated(plan_file: [u8]) -> List<u8> {
  schedule_text = run_command("schedule -", input: plan_file).stdout
  recorded = run_command("simulate - --rate 1000", input: schedule_text).stdout
  recorded.lines().map(line => u8(line.to_int() else panic("samples are numbers")))
}

// A recording of this size. Each burst has a position, and values to put in every other sample.
pub fn bursts(size: Size, placed: [(Int, List<u8>)]) -> Text {
  var samples = List.filled(size, u8(0))
  for (start, values) in placed {
    for at, value in values { samples[start + 2 * at] = value }
  }

  as_text(samples)
}

pub fn as_text(samples: [u8]) -> Text { samples.map(sample => "{sample}").join("\n") }

pub fn fill(edit samples: [u8], value: u8) {
  for edit sample in samples { sample = value }
}

pub fn decoded(samples: [u8], options: Str = "") -> CommandResult {
  run_command("decode - --raw {options}", input: samples)
}

pub const long_window = "--rate 1000 --response 100 --window 5000"

pub fn decoded_with_short_window(input: Str) -> CommandResult {
  run_command("decode - --glitch 0 --rate 1000 --response 100 --window 150", input: input)
}

// An event table that has these columns after its own.
pub fn table_of(columns: [Str], rows: [Str]) -> Text {
  var text = "sample,settled,marker,block,trial,status"
  for name in columns { text.add(",{name}") }
  for row in rows { text.add("\n{row}") }
  text + "\n"
}

pub fn word_table(rows: [Str]) -> Text { table_of(["word"], rows) }

pub fn response_table(rows: [Str]) -> Text { table_of(["response_marker", "rt_ms", "word"], rows) }

pub fn messages(lines: [Str]) -> Text { lines.map(line => "trigline: {line}\n").join("") }

pub fn refusal(exit_code: u8, lines: [Str]) -> CommandResult {
  CommandResult { exit_code, stderr: messages(lines) }
}

test "lost trials are reported even if another run of their plan has them" with scenarios {
  with_tool(() => {
    whole = recording_of(plan_text)
    other = recording_of("kind,time_ms,marker\nblock,,\ntrial,1000,5\n")

    var cut_short = copy whole
    fill(edit cut_short[3000..], 0)
    first = decoded(cut_short + other + whole)
    expect first.stderr
      == messages(["before the plan started again: no details arrived for trials 3 to 4"])
    expect first.exit_code == 1

    var late = copy whole
    fill(edit late[1000..1900], 0)
    second = decoded(whole + other + late)
    start = whole.size + other.size + 2020
    expect second.stderr == messages(["before sample {start}: no details arrived for trial 1"])
    expect second.exit_code == 1

    only_header = decoded(whole + whole[..1000])
    expect only_header == CommandResult {
      exit_code: 1,
      stdout: full_table,
      stderr: messages(["at the end: no details arrived for trials 1 to 4"]),
    }
  })
}

test "with --window, a trial gets its first response, before or after its details" with scenarios {
  with_tool(() => {
    sent = WirePlan { id: [219, 165, 199], trials: 3, quiet_ms: 20 }
    input = bursts(477, [
      (12, sent.header(1, values: ["a"], crc: "173 255 247 171 223")),
      (50, [11]),
      (70, sent.trial(1, crc: "179 223 248 174 199")),
      (110, [2]),
      (125, [101]),
      (135, [100]),
      (200, [12]),
      (212, [100]),
      (220, sent.trial(2, marker: 12, values: ["b"], crc: "182 183 177 252 180")),
      (280, [101]),
      (350, [11]),
      (370, sent.trial(3, crc: "178 253 179 173 201")),
    ])

    options = "--glitch 0 --rate 1000 --plain 2 --response 100 --response 101 --window 100"
    expect run_command("decode - {options}", input: input) == CommandResult {
      stdout: response_table([
        "50,50,11,1,1,ok,101,75,a",
        "110,110,2,,,plain,,,",
        "125,125,101,,,response,,,",
        "135,135,100,,,response,,,",
        "200,200,12,1,2,ok,100,12,b",
        "212,212,100,,,response,,,",
        "280,280,101,,,response,,,",
        "350,350,11,1,3,ok,,,a",
      ]),
    }
  })
}

test "a response at exactly the window's end counts, and the next sample doesn't" with scenarios {
  with_tool(() => {
    sent = WirePlan { id: [202, 194, 242], trials: 3 }
    input = bursts(337, [
      (12, sent.header(1, values: ["a"], crc: "167 215 161 178 235")),
      (50, [11]),
      (52, sent.trial(1, crc: "192 189 211 203 255")),
      (114, [100]),
      (150, [11]),
      (152, sent.trial(2, crc: "186 255 170 180 220")),
      (215, [100]),
      (250, [11]),
      (252, sent.trial(3, crc: "188 235 191 167 253")),
      (313, [100]),
    ])

    options = "--glitch 0 --rate 512 --response 100 --window 125"
    expect run_command("decode - {options}", input: input) == CommandResult {
      stdout: response_table([
        "50,50,11,1,1,ok,100,125,a",
        "114,114,100,,,response,,,",
        "150,150,11,1,2,ok,,,a",
        "215,215,100,,,response,,,",
        "250,250,11,1,3,ok,100,123.047,a",
        "313,313,100,,,response,,,",
      ]),
    }
  })
}

test "the next trial's marker ends a window, but a header or a plain marker doesn't"
    with scenarios {
  with_tool(() => {
    sent = WirePlan { id: [188, 221, 203], trials: 3 }
    input = bursts(317, [
      (12, sent.header(1, values: ["a"], crc: "173 216 196 178 192")),
      (50, [11]),
      (52, sent.trial(1, crc: "163 201 255 186 187")),
      (120, [11]),
      (122, sent.trial(2, crc: "171 209 204 176 184")),
      (182, sent.header(2, values: ["b"], crc: "205 169 188 190 255")),
      (220, [1]),
      (235, [100]),
      (250, [12]),
      (252, sent.trial(3, block: 2, marker: 12, crc: "197 238 200 193 227")),
      (300, [101]),
    ])

    options = "--glitch 0 --rate 1000 --plain 1 --response 100 --response 101 --window 60000"
    expect run_command("decode - {options}", input: input) == CommandResult {
      stdout: response_table([
        "50,50,11,1,1,ok,,,a",
        "120,120,11,1,2,ok,100,115,a",
        "220,220,1,,,plain,,,",
        "235,235,100,,,response,,,",
        "250,250,12,2,3,ok,101,50,b",
        "300,300,101,,,response,,,",
      ]),
    }
  })
}

test "markers outside the window neither answer a trial nor flag it, even in its quiet time"
    with scenarios {
  with_tool(() => {
    sent = WirePlan { id: [242, 198, 169], trials: 2, quiet_ms: 60 }
    input = bursts(289, [
      (12, sent.header(1, values: ["a"], crc: "161 252 237 206 178")),
      (50, [11]),
      (85, [7]),
      (95, [100]),
      (110, sent.trial(1, crc: "193 192 193 161 221")),
      (170, [11]),
      (180, [7]),
      (200, [100]),
      (230, sent.trial(2, crc: "196 239 206 211 243")),
    ])

    options = "--glitch 0 --rate 1000 --response 100 --window 30"
    expect run_command("decode - {options}", input: input) == CommandResult {
      exit_code: 1,
      stdout: response_table([
        "50,50,11,1,1,ok,,,a",
        "85,85,7,,,no_details,,,",
        "95,95,100,,,response,,,",
        "170,170,11,1,2,uncertain_response,100,30,a",
        "180,180,7,,,no_details,,,",
        "200,200,100,,,response,,,",
      ]),
      stderr: messages(["flagged 3 of 6 events"]),
    }
  })
}

test "a flagged marker after the details makes the response uncertain, unless it follows it"
    with scenarios {
  with_tool(() => {
    sent = WirePlan { id: [243, 253, 179], trials: 2 }
    input = bursts(227, [
      (12, sent.header(1, values: ["a"], crc: "193 207 245 160 228")),
      (50, [11]),
      (52, sent.trial(1, crc: "185 189 241 218 245")),
      (100, [2]),
      (101, [100]),
      (150, [11]),
      (152, sent.trial(2, crc: "193 235 239 196 246")),
      (200, [100]),
      (210, [2]),
      (211, [100]),
    ])

    options = "--glitch 0 --rate 1000 --plain 2 --response 100 --window 90"
    expect run_command("decode - {options}", input: input) == CommandResult {
      exit_code: 1,
      stdout: response_table([
        "50,50,11,1,1,uncertain_response,100,51,a",
        "100,100,2,,,plain,,,",
        "101,101,100,,,response uncertain_onset,,,",
        "150,150,11,1,2,ok,100,50,a",
        "200,200,100,,,response,,,",
        "210,210,2,,,plain,,,",
        "211,211,100,,,response uncertain_onset,,,",
      ]),
      stderr: messages(["flagged 3 of 7 events"]),
    }
  })
}

test "a trial with damaged details ends the window before it, and has no response" with scenarios {
  with_tool(() => {
    sent = WirePlan { id: [241, 163, 241], trials: 3 }
    var damaged = sent.trial(2, marker: 12, crc: "200 238 163 203 226")
    fill(edit damaged[4..5], 160)  // One line is wrong in the block's number.
    input = bursts(267, [
      (12, sent.header(1, values: ["a"], crc: "171 194 201 181 186")),
      (50, [11]),
      (52, sent.trial(1, crc: "184 204 179 197 194")),
      (120, [12]),
      (122, damaged),
      (170, [100]),
      (200, [11]),
      (202, sent.trial(3, crc: "174 217 169 214 224")),
      (245, [100]),
    ])

    options = "--glitch 0 --rate 1000 --response 100 --window 500"
    expect run_command("decode - {options}", input: input) == CommandResult {
      exit_code: 1,
      stdout: response_table([
        "50,50,11,1,1,ok,,,a",
        "120,120,12,,,damaged_details,,,",
        "170,170,100,,,response,,,",
        "200,200,11,1,3,ok,100,45,a",
        "245,245,100,,,response,,,",
      ]),
      stderr: messages([
        "sample 122: a message is damaged",
        "before sample 202: no details arrived for trial 2",
        "flagged 1 of 5 events",
      ]),
    }
  })
}

test "--window needs --response, and a whole number from 1 to 60000" with scenarios {
  with_tool(() => {
    samples = recording_of(plan_text)
    bad_values = ["60001", "0", "-1", "1.5", "100ms", "1e2", "99999999999999999999", ""]
    without_response = ["--window 100", "--rate 1000 --plain 2 --window 100"]
    for options in bad_values.map(value => "--rate 1000 --response 100 --window {value}") {
      check_window_refused(decoded(samples, options))
    }

    for options in without_response { check_window_refused(decoded(samples, options)) }
    expect decoded(samples, "--rate 1000 --response 100 --window 1").exit_code == 0
  })
}

fn check_window_refused(outcome: CommandResult) {
  expect outcome.exit_code == 2 and outcome.stdout == ""
  expect outcome.stderr.lines()[0].contains("--window")
}

test "a dropout over the next trial doesn't give its response to an ok row" with scenarios {
  with_tool(() => {
    options = "--rate 1000 --response 100 --window 1000"
    var samples = recording_of(two_trials) + List.filled(10, u8(100))
    fill(edit samples[1000..1010], 0)
    expect decoded(samples, options) == CommandResult {
      exit_code: 1,
      stdout: response_table([
        "500,500,22,1,1,ok,,,RED",
        ",,,1,2,no_marker,,,BLUE",
        "1380,1380,100,,,response,,,",
      ]),
      stderr: messages(["flagged 1 of 3 events"]),
    }

    fill(edit samples[1000..1380], 0)
    expect decoded(samples, options) == CommandResult {
      exit_code: 1,
      stdout: response_table([
        "500,500,22,1,1,uncertain_response,100,880,RED",
        "1380,1380,100,,,response,,,",
      ]),
      stderr: messages(["at the end: no details arrived for trial 2", "flagged 1 of 2 events"]),
    }
  })
}

test "a dropout over the next run's first block doesn't give its response to an ok row"
    with scenarios {
  with_tool(() => {
    first = simulated(word_plan(["block,,,", "trial,1000,11,A"]))
    second = simulated(word_plan(["block,,,", "trial,1000,12,B", "block,,,", "trial,3000,13,C"]))
    var samples = first[..2000] + second
    fill(edit samples[3600..3610], 100)
    fill(edit samples[2500..3400], 0)
    expect decoded(samples, long_window).stdout.lines()[1]
      == "1000,1002,11,1,1,uncertain_response,100,2600,A"
  })
}

test "a dropout before a restart with no readable header doesn't give its response to an ok row"
    with scenarios {
  (start, end) = each((4800, 4830), (4000, 4990))
  with_tool(() => {
    whole = simulated(abc_plan)
    var samples = whole[..4000] + whole
    fill(edit samples[3600..3610], 100)
    fill(edit samples[2900..3400], 0)
    fill(edit samples[start..end], 0)
    expect decoded(samples, long_window).stdout.lines()[1]
      == "1000,1002,11,1,1,uncertain_response,100,2600,A"
  })
}

test "a run's last response is certain only if the next run has its first block" with scenarios {
  with_tool(() => {
    first = WirePlan { id: [217, 233, 192], trials: 1 }
    second = WirePlan { id: [236, 249, 178], trials: 2 }
    arrived: List<(Int, List<u8>)> = [
      (14, first.header(1, crc: "189 239 202 193 167")),
      (50, [11]),
      (52, first.trial(1, values: ["A"], crc: "207 163 166 249 206")),
      (195, [100]),
      (214, second.header(2, crc: "186 254 251 226 220")),
      (250, [13]),
      (252, second.trial(2, block: 2, marker: 13, values: ["C"], crc: "197 203 176 235 179")),
    ]

    expect decoded_with_short_window(bursts(401, arrived)) == CommandResult {
      exit_code: 1,
      stdout: response_table([
        "50,50,11,1,1,uncertain_response,100,145,A",
        "195,195,100,,,response,,,",
        "250,250,13,2,2,ok,,,C",
      ]),
      stderr: messages([
        "before sample 252: no details arrived for trial 1",
        "flagged 1 of 3 events",
      ]),
    }

    others: List<(Int, List<u8>)> = [
      (95, [100]),
      (114, second.header(1, crc: "161 181 184 168 191")),
      (150, [12]),
      (152, second.trial(1, marker: 12, values: ["B"], crc: "191 185 194 191 172")),
    ]

    expect decoded_with_short_window(bursts(401, arrived + others)) == CommandResult {
      stdout: response_table([
        "50,50,11,1,1,ok,100,45,A",
        "95,95,100,,,response,,,",
        "150,150,12,1,1,ok,100,45,B",
        "195,195,100,,,response,,,",
        "250,250,13,2,2,ok,,,C",
      ]),
    }
  })
}

test "a restart with a damaged header casts doubt only on the response before it" with scenarios {
  with_tool(() => {
    sent = WirePlan { id: [183, 200, 196], trials: 3 }
    var damaged_header = sent.header(1, crc: "210 201 198 185 210")
    fill(edit damaged_header[8..10], 0)  // Two letters of the column's name are lost.
    outcome = decoded_with_short_window(bursts(620, [
      (14, sent.header(1, crc: "210 201 198 185 210")),
      (50, [11]),
      (52, sent.trial(1, values: ["A"], crc: "202 245 218 211 185")),
      (195, [100]),
      (214, damaged_header),
      (250, [11]),
      (252, sent.trial(1, values: ["A"], crc: "202 245 218 211 185")),
      (350, [11]),
      (352, sent.trial(2, values: ["B"], crc: "176 190 233 163 237")),
      (450, [11]),
      (452, sent.trial(3, values: ["C"], crc: "191 163 242 188 190")),
    ]))

    expect outcome.exit_code == 1
    expect outcome.stdout == response_table([
      "50,50,11,1,1,uncertain_response,100,145,A",
      "195,195,100,,,response,,,",
      "250,250,11,1,1,out_of_order,,,A",
      "350,350,11,1,2,ok,,,B",
      "450,450,11,1,3,ok,,,C",
    ])
  })
}

test "a stuck sender's repeat isn't ok, though a press damaged its first copy" with scenarios {
  with_tool(() => {
    whole = simulated(abc_plan)
    var samples = whole[..3010] + whole[1010..2000] + whole[4000..]
    fill(edit samples[1200..1210], 100)
    expect decoded(samples, long_window).stdout.lines()[3] == "3000,3002,11,1,1,out_of_order,,,A"
  })
}

test "a trial after a damaged one is out of order unless its number leaves room for that one"
    with scenarios {
  with_tool(() => {
    sent = WirePlan { id: [166, 223, 166], trials: 5 }
    var damaged_first = sent.trial(1, values: ["A"], crc: "188 173 217 166 253")
    fill(edit damaged_first[4..6], 0)  // The numbers of the block and the trial are lost.
    var damaged_fourth = sent.trial(4, values: ["D"], crc: "199 242 163 219 160")
    fill(edit damaged_fourth[4..6], 0)
    input = bursts(500, [
      (14, sent.header(1, crc: "173 201 220 192 176")),
      (50, [11]),
      (52, damaged_first),
      (150, [11]),
      (152, sent.trial(1, values: ["A"], crc: "188 173 217 166 253")),
      (250, [11]),
      (252, sent.trial(3, values: ["C"], crc: "199 254 239 211 186")),
      (350, [11]),
      (352, damaged_fourth),
      (450, [11]),
      (452, sent.trial(5, values: ["E"], crc: "161 186 229 250 179")),
    ])

    outcome = run_command("decode - --glitch 0", input: input)
    expect outcome.exit_code == 1 and outcome.stderr.contains("no details arrived for trial 2")
    expect outcome.stdout == word_table([
      "50,50,11,,,damaged_details,",
      "150,150,11,1,1,out_of_order,A",
      "250,250,11,1,3,ok,C",
      "350,350,11,,,damaged_details,",
      "450,450,11,1,5,ok,E",
    ])
  })
}

test "a marker with no details counts as a damaged one, but neither does before a header"
    with scenarios {
  with_tool(() => {
    sent = WirePlan { id: [183, 200, 196], trials: 3 }
    first_trial = sent.trial(1, values: ["A"], crc: "202 245 218 211 185")
    input = bursts(400, [
      (14, sent.header(1, crc: "210 201 198 185 210")),
      (50, [11]),
      (52, first_trial[..7]),  // This breaks off after its numbers.
      (114, sent.header(1, crc: "210 201 198 185 210")),
      (150, [11]),
      (152, first_trial),
      (250, [11]),
      (350, [11]),
      (352, sent.trial(2, values: ["B"], crc: "176 190 233 163 237")),
    ])

    outcome = run_command("decode - --glitch 0", input: input)
    expect outcome.exit_code == 1 and outcome.stderr.contains("no details arrived for trial 3")
    expect outcome.stdout == word_table([
      "50,50,11,,,damaged_details,",
      "150,150,11,1,1,ok,A",
      "250,250,11,,,no_details,",
      "350,350,11,1,2,out_of_order,B",
    ])
  })
}

test "a recording that stops inside the last window doesn't make an ok miss" with scenarios {
  with_tool(() => {
    whole = simulated(abc_plan)
    for samples in [whole[..5500], whole[..]] {
      expect decoded(samples, long_window) == CommandResult {
        exit_code: 1,
        stdout: response_table([
          "1000,1002,11,1,1,ok,,,A",
          "3000,3002,11,1,2,ok,,,B",
          "5000,5002,11,1,3,uncertain_response,,,C",
        ]),
        stderr: messages(["flagged 1 of 3 events"]),
      }
    }
  })
}

test "a miss is ok once the recording has its window's last sample" with scenarios {
  (size, status, exit_code) = each((400, "uncertain_response", 1), (401, "ok", 0))
  with_tool(() => {
    sent = WirePlan { id: [183, 200, 196], trials: 3 }
    outcome = decoded_with_short_window(bursts(size, [
      (14, sent.header(1, crc: "210 201 198 185 210")),
      (50, [11]),
      (52, sent.trial(1, values: ["A"], crc: "202 245 218 211 185")),
      (150, [11]),
      (152, sent.trial(2, values: ["B"], crc: "176 190 233 163 237")),
      (250, [11]),
      (252, sent.trial(3, values: ["C"], crc: "191 163 242 188 190")),
    ]))

    expect outcome.exit_code == exit_code
    expect outcome.stdout == response_table([
      "50,50,11,1,1,ok,,,A",
      "150,150,11,1,2,ok,,,B",
      "250,250,11,1,3,{status},,,C",
    ])
  })
}
