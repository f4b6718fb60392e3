// Tests `decode --window`, in a recording of one run.
import server/scenarios { CommandResult, run_command }
import ./main {
  abc_plan, bursts, decoded, decoded_with_short_window, fill, long_window, messages, plan_text,
  recording_of, response_table, simulated, two_trials, with_tool,
}
import ./test_wire { WirePlan }

fn check_window_refused(outcome: CommandResult) {
  expect outcome.exit_code == 2 and outcome.stdout == ""
  expect outcome.stderr.lines()[0].contains("--window")
}

test "with --window, a trial gets its first response, before or after its details" with scenarios {
  with_tool(() => {
    sent = WirePlan { id: [219, 165, 199], trials: 3, quiet_ms: 20 }
    input = bursts(477, [
      (12, sent.header(1, values: ["a"], crc: "173 255 247 171 223")),
      (50, [11]),
      (70, sent.trial(1, crc: "179 223 248 174 199")),
      (110, [2]),
      (125, [101]),
      (135, [100]),
      (200, [12]),
      (212, [100]),
      (220, sent.trial(2, marker: 12, values: ["b"], crc: "182 183 177 252 180")),
      (280, [101]),
      (350, [11]),
      (370, sent.trial(3, crc: "178 253 179 173 201")),
    ])

    options = "--glitch 0 --rate 1000 --plain 2 --response 100 --response 101 --window 100"
    expect run_command("decode - {options}", input: input) == CommandResult {
      stdout: response_table([
        "50,50,11,1,1,ok,101,75,a",
        "110,110,2,,,plain,,,",
        "125,125,101,,,response,,,",
        "135,135,100,,,response,,,",
        "200,200,12,1,2,ok,100,12,b",
        "212,212,100,,,response,,,",
        "280,280,101,,,response,,,",
        "350,350,11,1,3,ok,,,a",
      ]),
    }
  })
}

test "a response at exactly the window's end counts, and the next sample doesn't" with scenarios {
  with_tool(() => {
    sent = WirePlan { id: [202, 194, 242], trials: 3 }
    input = bursts(337, [
      (12, sent.header(1, values: ["a"], crc: "167 215 161 178 235")),
      (50, [11]),
      (52, sent.trial(1, crc: "192 189 211 203 255")),
      (114, [100]),
      (150, [11]),
      (152, sent.trial(2, crc: "186 255 170 180 220")),
      (215, [100]),
      (250, [11]),
      (252, sent.trial(3, crc: "188 235 191 167 253")),
      (313, [100]),
    ])

    options = "--glitch 0 --rate 512 --response 100 --window 125"
    expect run_command("decode - {options}", input: input) == CommandResult {
      stdout: response_table([
        "50,50,11,1,1,ok,100,125,a",
        "114,114,100,,,response,,,",
        "150,150,11,1,2,ok,,,a",
        "215,215,100,,,response,,,",
        "250,250,11,1,3,ok,100,123.047,a",
        "313,313,100,,,response,,,",
      ]),
    }
  })
}

test "the next trial's marker ends a window, but a header or a plain marker doesn't"
    with scenarios {
  with_tool(() => {
    sent = WirePlan { id: [188, 221, 203], trials: 3 }
    input = bursts(317, [
      (12, sent.header(1, values: ["a"], crc: "173 216 196 178 192")),
      (50, [11]),
      (52, sent.trial(1, crc: "163 201 255 186 187")),
      (120, [11]),
      (122, sent.trial(2, crc: "171 209 204 176 184")),
      (182, sent.header(2, values: ["b"], crc: "205 169 188 190 255")),
      (220, [1]),
      (235, [100]),
      (250, [12]),
      (252, sent.trial(3, block: 2, marker: 12, crc: "197 238 200 193 227")),
      (300, [101]),
    ])

    options = "--glitch 0 --rate 1000 --plain 1 --response 100 --response 101 --window 60000"
    expect run_command("decode - {options}", input: input) == CommandResult {
      stdout: response_table([
        "50,50,11,1,1,ok,,,a",
        "120,120,11,1,2,ok,100,115,a",
        "220,220,1,,,plain,,,",
        "235,235,100,,,response,,,",
        "250,250,12,2,3,ok,101,50,b",
        "300,300,101,,,response,,,",
      ]),
    }
  })
}

test "a trial with damaged details ends the window before it, and has no response" with scenarios {
  with_tool(() => {
    sent = WirePlan { id: [241, 163, 241], trials: 3 }
    var damaged = sent.trial(2, marker: 12, crc: "200 238 163 203 226")
    fill(edit damaged[4..5], 160)  // One line is wrong in the block's number.
    input = bursts(267, [
      (12, sent.header(1, values: ["a"], crc: "171 194 201 181 186")),
      (50, [11]),
      (52, sent.trial(1, crc: "184 204 179 197 194")),
      (120, [12]),
      (122, damaged),
      (170, [100]),
      (200, [11]),
      (202, sent.trial(3, crc: "174 217 169 214 224")),
      (245, [100]),
    ])

    options = "--glitch 0 --rate 1000 --response 100 --window 500"
    expect run_command("decode - {options}", input: input) == CommandResult {
      exit_code: 1,
      stdout: response_table([
        "50,50,11,1,1,ok,,,a",
        "120,120,12,,,damaged_details,,,",
        "170,170,100,,,response,,,",
        "200,200,11,1,3,ok,100,45,a",
        "245,245,100,,,response,,,",
      ]),
      stderr: messages([
        "sample 122: a message is damaged",
        "before sample 202: no details arrived for trial 2",
        "flagged 1 of 5 events",
      ]),
    }
  })
}

test "markers outside the window neither answer a trial nor flag it, even in its quiet time"
    with scenarios {
  with_tool(() => {
    sent = WirePlan { id: [242, 198, 169], trials: 2, quiet_ms: 60 }
    input = bursts(289, [
      (12, sent.header(1, values: ["a"], crc: "161 252 237 206 178")),
      (50, [11]),
      (85, [7]),
      (95, [100]),
      (110, sent.trial(1, crc: "193 192 193 161 221")),
      (170, [11]),
      (180, [7]),
      (200, [100]),
      (230, sent.trial(2, crc: "196 239 206 211 243")),
    ])

    options = "--glitch 0 --rate 1000 --response 100 --window 30"
    expect run_command("decode - {options}", input: input) == CommandResult {
      exit_code: 1,
      stdout: response_table([
        "50,50,11,1,1,ok,,,a",
        "85,85,7,,,no_details,,,",
        "95,95,100,,,response,,,",
        "170,170,11,1,2,uncertain_response,100,30,a",
        "180,180,7,,,no_details,,,",
        "200,200,100,,,response,,,",
      ]),
      stderr: messages(["flagged 3 of 6 events"]),
    }
  })
}

test "a flagged marker after the details makes the response uncertain, unless it follows it"
    with scenarios {
  with_tool(() => {
    sent = WirePlan { id: [243, 253, 179], trials: 2 }
    input = bursts(227, [
      (12, sent.header(1, values: ["a"], crc: "193 207 245 160 228")),
      (50, [11]),
      (52, sent.trial(1, crc: "185 189 241 218 245")),
      (100, [2]),
      (101, [100]),
      (150, [11]),
      (152, sent.trial(2, crc: "193 235 239 196 246")),
      (200, [100]),
      (210, [2]),
      (211, [100]),
    ])

    options = "--glitch 0 --rate 1000 --plain 2 --response 100 --window 90"
    expect run_command("decode - {options}", input: input) == CommandResult {
      exit_code: 1,
      stdout: response_table([
        "50,50,11,1,1,uncertain_response,100,51,a",
        "100,100,2,,,plain,,,",
        "101,101,100,,,response uncertain_onset,,,",
        "150,150,11,1,2,ok,100,50,a",
        "200,200,100,,,response,,,",
        "210,210,2,,,plain,,,",
        "211,211,100,,,response uncertain_onset,,,",
      ]),
      stderr: messages(["flagged 3 of 7 events"]),
    }
  })
}

test "a dropout over the next trial doesn't give its response to an ok row" with scenarios {
  with_tool(() => {
    options = "--rate 1000 --response 100 --window 1000"
    var samples = recording_of(two_trials) + List.filled(10, u8(100))
    fill(edit samples[1000..1010], 0)
    expect decoded(samples, options) == CommandResult {
      exit_code: 1,
      stdout: response_table([
        "500,500,22,1,1,ok,,,RED",
        ",,,1,2,no_marker,,,BLUE",
        "1380,1380,100,,,response,,,",
      ]),
      stderr: messages(["flagged 1 of 3 events"]),
    }

    fill(edit samples[1000..1380], 0)
    expect decoded(samples, options) == CommandResult {
      exit_code: 1,
      stdout: response_table([
        "500,500,22,1,1,uncertain_response,100,880,RED",
        "1380,1380,100,,,response,,,",
      ]),
      stderr: messages(["at the end: no details arrived for trial 2", "flagged 1 of 2 events"]),
    }
  })
}

test "a recording that stops inside the last window doesn't make an ok miss" with scenarios {
  with_tool(() => {
    whole = simulated(abc_plan)
    for samples in [whole[..5500], whole[..]] {
      expect decoded(samples, long_window) == CommandResult {
        exit_code: 1,
        stdout: response_table([
          "1000,1002,11,1,1,ok,,,A",
          "3000,3002,11,1,2,ok,,,B",
          "5000,5002,11,1,3,uncertain_response,,,C",
        ]),
        stderr: messages(["flagged 1 of 3 events"]),
      }
    }
  })
}

test "a miss is ok once the recording has its window's last sample" with scenarios {
  (size, status, exit_code) = each((400, "uncertain_response", 1), (401, "ok", 0))
  with_tool(() => {
    sent = WirePlan { id: [183, 200, 196], trials: 3 }
    outcome = decoded_with_short_window(bursts(size, [
      (14, sent.header(1, crc: "210 201 198 185 210")),
      (50, [11]),
      (52, sent.trial(1, values: ["A"], crc: "202 245 218 211 185")),
      (150, [11]),
      (152, sent.trial(2, values: ["B"], crc: "176 190 233 163 237")),
      (250, [11]),
      (252, sent.trial(3, values: ["C"], crc: "191 163 242 188 190")),
    ]))

    expect outcome.exit_code == exit_code
    expect outcome.stdout == response_table([
      "50,50,11,1,1,ok,,,A",
      "150,150,11,1,2,ok,,,B",
      "250,250,11,1,3,{status},,,C",
    ])
  })
}

test "--window needs --response, and a whole number from 1 to 60000" with scenarios {
  with_tool(() => {
    samples = recording_of(plan_text)
    bad_values = ["60001", "0", "-1", "1.5", "100ms", "1e2", "99999999999999999999", ""]
    without_response = ["--window 100", "--rate 1000 --plain 2 --window 100"]
    for options in bad_values.map(value => "--rate 1000 --response 100 --window {value}") {
      check_window_refused(decoded(samples, options))
    }

    for options in without_response { check_window_refused(decoded(samples, options)) }
    expect decoded(samples, "--rate 1000 --response 100 --window 1").exit_code == 0
  })
}
