// Tests `decode --response`, with no window.
import server/scenarios { CommandResult, run_command }
import ./main {
  bursts, decoded, full_table, messages, plan_text, recording_of, refusal, response_table,
  with_tool,
}
import ./test_wire { WirePlan }

test "each trial gets the first response in its quiet time, and every response has a row"
    with scenarios {
  with_tool(() => {
    sent = WirePlan { id: [237, 243, 169], trials: 3 }
    input = bursts(292, [
      (26, sent.header(1, values: ["a"], crc: "204 239 195 170 255")),
      (64, [11]),
      (65, [11]),
      (72, [2]),
      (73, [2]),
      (84, [101]),
      (100, [100]),
      (116, sent.trial(1, quiet_ms: 100, crc: "201 224 180 176 190")),
      (152, [100]),
      (160, [11]),
      (161, [11]),
      (212, sent.trial(2, quiet_ms: 100, values: ["b"], crc: "181 217 200 172 166")),
      (256, [12]),
      (257, [12]),
      (259, sent.trial(3, marker: 12, crc: "189 205 223 190 165")),
      (288, [100]),
    ])

    options = "--glitch 0 --rate 512 --plain 2 --response 100 --response 101"
    expect run_command("decode - {options}", input: input) == CommandResult {
      stdout: response_table([
        "64,64,11,1,1,ok,101,39.063,a",
        "72,72,2,,,plain,,,",
        "84,84,101,,,response,,,",
        "100,100,100,,,response,,,",
        "152,152,100,,,response,,,",
        "160,160,11,1,2,ok,,,b",
        "256,256,12,1,3,ok,,,a",
        "288,288,100,,,response,,,",
      ]),
    }
  })
}

test "a flagged marker up to a trial's response flags the trial, which keeps its cells"
    with scenarios {
  with_tool(() => {
    sent = WirePlan { id: [237, 196, 250], trials: 3, quiet_ms: 40 }
    input = bursts(284, [
      (12, sent.header(1, values: ["a"], crc: "195 168 167 223 203")),
      (50, [11]),
      (70, [102]),
      (71, [100]),
      (90, sent.trial(1, crc: "181 184 187 236 240")),
      (130, [11]),
      (140, [100]),
      (150, [7]),
      (160, [200]),  // A lone symbol counts as a damaged message.
      (170, sent.trial(2, values: ["b"], crc: "171 175 166 231 246")),
      (210, [11]),
      (220, [7]),
      (250, sent.trial(3, values: ["c"], crc: "182 211 244 234 176")),
    ])

    expect run_command("decode - --glitch 0 --rate 1000 --response 100", input: input)
      == CommandResult {
        exit_code: 1,
        stdout: response_table([
          "50,50,11,1,1,uncertain_response,100,21,a",
          "70,70,102,,,no_details,,,",
          "71,71,100,,,response uncertain_onset,,,",
          "130,130,11,1,2,ok,100,10,b",
          "140,140,100,,,response,,,",
          "150,150,7,,,damaged_details,,,",
          "210,210,11,1,3,uncertain_response,,,c",
          "220,220,7,,,no_details,,,",
        ]),
        stderr: messages(["sample 160: a message is damaged", "flagged 6 of 8 events"]),
      }
  })
}

test "a dropout from one quiet time into the next joins neither details nor a response"
    with scenarios {
  with_tool(() => {
    sent = WirePlan { id: [237, 196, 250], trials: 3, quiet_ms: 40 }
    input = bursts(284, [
      (12, sent.header(1, values: ["a"], crc: "195 168 167 223 203")),
      (50, [11]),
      (70, [100]),
      (160, [100]),
      (170, sent.trial(2, values: ["b"], crc: "171 175 166 231 246")),
      (210, [11]),
      (235, [100]),
      (250, sent.trial(3, values: ["c"], crc: "182 211 244 234 176")),
    ])

    expect run_command("decode - --glitch 0 --rate 1000 --response 100", input: input)
      == CommandResult {
        exit_code: 1,
        stdout: response_table([
          "50,50,11,,,no_details,,,",
          "70,70,100,,,response,,,",
          "160,160,100,,,response,,,",
          ",,,1,2,no_marker,,,b",
          "210,210,11,1,3,ok,100,25,c",
          "235,235,100,,,response,,,",
        ]),
        stderr: messages([
          "before sample 170: no details arrived for trial 1",
          "flagged 2 of 6 events",
        ]),
      }
  })
}

test "--response needs --rate, and a marker that isn't plain" with scenarios {
  (options, problem) = each(
    ("--response 100", "--response needs --rate"),
    ("--rate 1000 --plain 1 --plain 2 --response 3 --response 2", "both --response and --plain"),
    ("--rate 1000 --response 0", "--response"),
    ("--rate 1000 --response 128", "--response"),
  )

  with_tool(() => {
    outcome = decoded(recording_of(plan_text), options)
    expect outcome.exit_code == 2 and outcome.stdout == "" and outcome.stderr.contains(problem)
  })
}

test "a detail can have a response column's name only without --response" with scenarios {
  name = each("response_marker", "rt_ms")
  with_tool(() => {
    samples = recording_of(plan_text.replace("word", name))
    expect decoded(samples, "--rate 1000")
      == CommandResult { stdout: full_table.replace("word", name) }
    expect decoded(samples, "--rate 1000 --response 100")
      == refusal(2, ["--response needs the column {name}, but a detail has that name"])
  })
}

test "--response refuses a detail called rt_ms, even if it's only inherited" with scenarios {
  with_tool(() => {
    sent = WirePlan { id: [221, 226, 205], trials: 1, columns: ["rt_ms"] }
    input = bursts(90, [
      (10, sent.header(1, values: ["5"], crc: "187 234 169 201 188")),
      (50, [11]),
      (52, sent.trial(1, crc: "202 163 243 239 175")),
    ])

    expect run_command("decode - --glitch 0 --rate 1000 --response 100", input: input)
      == refusal(2, ["--response needs the column rt_ms, but a detail has that name"])
  })
}
