// Tests what `decode` makes of several runs, and of a stuck sender.
import server/scenarios { CommandResult, run_command }
import ./main {
  abc_plan, bursts, decoded, decoded_with_short_window, fill, full_table, long_window, messages,
  plan_text, recording_of, response_table, simulated, table_of, with_tool, word_plan, word_table,
}
import ./test_wire { WirePlan }

test "lost trials are reported even if another run of their plan has them" with scenarios {
  with_tool(() => {
    whole = recording_of(plan_text)
    other = recording_of("kind,time_ms,marker\nblock,,\ntrial,1000,5\n")

    var cut_short = copy whole
    fill(edit cut_short[3000..], 0)
    first = decoded(cut_short + other + whole)
    expect first.stderr
      == messages(["before the plan started again: no details arrived for trials 3 to 4"])
    expect first.exit_code == 1

    var late = copy whole
    fill(edit late[1000..1900], 0)
    second = decoded(whole + other + late)
    start = whole.size + other.size + 2020
    expect second.stderr == messages(["before sample {start}: no details arrived for trial 1"])
    expect second.exit_code == 1

    only_header = decoded(whole + whole[..1000])
    expect only_header == CommandResult {
      exit_code: 1,
      stdout: full_table,
      stderr: messages(["at the end: no details arrived for trials 1 to 4"]),
    }
  })
}

test "a table has the columns of two plans, from a recording of floats with CRLF" with scenarios {
  with_tool(() => {
    first = WirePlan { id: [216, 196, 198], trials: 1 }
    second = WirePlan { id: [199, 206, 168], trials: 1, columns: ["ink", "word"] }
    recorded = bursts(210, [
      (4, first.header(1, crc: "191 203 180 187 205")),
      (40, [11]),
      (42, first.trial(1, values: [`a,"b`], crc: "167 174 174 173 230")),
      (102, second.header(1, values: ["赤"], crc: "206 244 237 233 191")),
      (160, [12]),
      (162, second.trial(1, marker: 12, values: ["", "c"], crc: "204 162 185 215 198")),
    ])

    input = recorded.lines().map(line => "{line}.0\r\n").join("") + "\r\n\r\n"
    expect run_command("decode - --glitch 0", input: input) == CommandResult {
      stdout: table_of(["word", "ink"], [`40,40,11,1,1,ok,"a,""b",`, "160,160,12,1,1,ok,c,赤"]),
    }
  })
}

test "a trial without its header takes its columns' names only from its own plan" with scenarios {
  with_tool(() => {
    first = WirePlan { id: [160, 164, 254], trials: 2, columns: ["hand", "word"] }
    second = WirePlan { id: [176, 235, 209], trials: 1 }
    input = bursts(220, [
      (10, [11]),
      (12, first.trial(1, values: ["", "A"], crc: "194 219 223 205 200")),
      (70, first.header(2, values: ["R"], crc: "165 207 248 230 213")),
      (120, [11]),
      (122, first.trial(2, block: 2, values: ["", "B"], crc: "208 244 232 215 204")),
      (170, [12]),
      (172, second.trial(1, marker: 12, values: ["", "hi"], crc: "208 199 206 197 241")),
    ])

    expect run_command("decode - --glitch 0", input: input) == CommandResult {
      exit_code: 1,
      stdout: table_of(
        ["hand", "word", "unnamed_1", "unnamed_2"],
        [
          "10,10,11,1,1,no_header,,A,,",
          "120,120,11,2,2,ok,R,B,,",
          "170,170,12,1,1,no_header,,,,hi",
        ],
      ),
      stderr: messages(["flagged 2 of 3 events"]),
    }
  })
}

test "a dropout over the next run's first block doesn't give its response to an ok row"
    with scenarios {
  with_tool(() => {
    first = simulated(word_plan(["block,,,", "trial,1000,11,A"]))
    second = simulated(word_plan(["block,,,", "trial,1000,12,B", "block,,,", "trial,3000,13,C"]))
    var samples = first[..2000] + second
    fill(edit samples[3600..3610], 100)
    fill(edit samples[2500..3400], 0)
    expect decoded(samples, long_window).stdout.lines()[1]
      == "1000,1002,11,1,1,uncertain_response,100,2600,A"
  })
}

test "a dropout before a restart with no readable header doesn't give its response to an ok row"
    with scenarios {
  (start, end) = each((4800, 4830), (4000, 4990))
  with_tool(() => {
    whole = simulated(abc_plan)
    var samples = whole[..4000] + whole
    fill(edit samples[3600..3610], 100)
    fill(edit samples[2900..3400], 0)
    fill(edit samples[start..end], 0)
    expect decoded(samples, long_window).stdout.lines()[1]
      == "1000,1002,11,1,1,uncertain_response,100,2600,A"
  })
}

test "a run's last response is certain only if the next run has its first block" with scenarios {
  with_tool(() => {
    first = WirePlan { id: [217, 233, 192], trials: 1 }
    second = WirePlan { id: [236, 249, 178], trials: 2 }
    arrived: List<(Int, List<u8>)> = [
      (14, first.header(1, crc: "189 239 202 193 167")),
      (50, [11]),
      (52, first.trial(1, values: ["A"], crc: "207 163 166 249 206")),
      (195, [100]),
      (214, second.header(2, crc: "186 254 251 226 220")),
      (250, [13]),
      (252, second.trial(2, block: 2, marker: 13, values: ["C"], crc: "197 203 176 235 179")),
    ]

    expect decoded_with_short_window(bursts(401, arrived)) == CommandResult {
      exit_code: 1,
      stdout: response_table([
        "50,50,11,1,1,uncertain_response,100,145,A",
        "195,195,100,,,response,,,",
        "250,250,13,2,2,ok,,,C",
      ]),
      stderr: messages([
        "before sample 252: no details arrived for trial 1",
        "flagged 1 of 3 events",
      ]),
    }

    others: List<(Int, List<u8>)> = [
      (95, [100]),
      (114, second.header(1, crc: "161 181 184 168 191")),
      (150, [12]),
      (152, second.trial(1, marker: 12, values: ["B"], crc: "191 185 194 191 172")),
    ]

    expect decoded_with_short_window(bursts(401, arrived + others)) == CommandResult {
      stdout: response_table([
        "50,50,11,1,1,ok,100,45,A",
        "95,95,100,,,response,,,",
        "150,150,12,1,1,ok,100,45,B",
        "195,195,100,,,response,,,",
        "250,250,13,2,2,ok,,,C",
      ]),
    }
  })
}

test "a run's last response is certain if the next run's first block left its marker"
    with scenarios {
  with_tool(() => {
    first = WirePlan { id: [236, 193, 248], trials: 1 }
    second = WirePlan { id: [176, 222, 166], trials: 2 }
    outcome = decoded_with_short_window(bursts(310, [
      (14, first.header(1, crc: "161 203 232 210 183")),
      (50, [11]),
      (52, first.trial(1, values: ["A"], crc: "170 248 244 177 236")),
      (95, [100]),
      (150, [12]),                       // Its header is lost.
      (152, [130] + second.id + [161]),  // Its message breaks off after the block's number.
      (214, second.header(2, crc: "192 248 192 247 203")),
      (250, [13]),
      (252, second.trial(2, block: 2, marker: 13, values: ["C"], crc: "168 250 184 237 229")),
      (295, [100]),
    ]))

    expect outcome.exit_code == 1 and outcome.stderr.contains("no details arrived for trial 1")
    expect outcome.stdout == response_table([
      "50,50,11,1,1,ok,100,45,A",
      "95,95,100,,,response,,,",
      "150,150,12,,,damaged_details,,,",
      "250,250,13,2,2,ok,100,45,C",
      "295,295,100,,,response,,,",
    ])
  })
}

test "a restart with a damaged header casts doubt only on the response before it" with scenarios {
  with_tool(() => {
    sent = WirePlan { id: [183, 200, 196], trials: 3 }
    var damaged_header = sent.header(1, crc: "210 201 198 185 210")
    fill(edit damaged_header[8..10], 0)  // Two letters of the column's name are lost.
    outcome = decoded_with_short_window(bursts(620, [
      (14, sent.header(1, crc: "210 201 198 185 210")),
      (50, [11]),
      (52, sent.trial(1, values: ["A"], crc: "202 245 218 211 185")),
      (195, [100]),
      (214, damaged_header),
      (250, [11]),
      (252, sent.trial(1, values: ["A"], crc: "202 245 218 211 185")),
      (350, [11]),
      (352, sent.trial(2, values: ["B"], crc: "176 190 233 163 237")),
      (450, [11]),
      (452, sent.trial(3, values: ["C"], crc: "191 163 242 188 190")),
    ]))

    expect outcome.exit_code == 1
    expect outcome.stdout == response_table([
      "50,50,11,1,1,uncertain_response,100,145,A",
      "195,195,100,,,response,,,",
      "250,250,11,1,1,out_of_order,,,A",
      "350,350,11,1,2,ok,,,B",
      "450,450,11,1,3,ok,,,C",
    ])
  })
}

test "a stuck sender's repeat casts doubt on the response before it" with scenarios {
  with_tool(() => {
    sent = WirePlan { id: [165, 183, 217], trials: 3 }
    repeated = sent.trial(1, values: ["A"], crc: "173 179 193 226 200")
    outcome = decoded_with_short_window(bursts(310, [
      (14, sent.header(1, crc: "176 199 241 169 235")),
      (50, [11]),
      (52, repeated),
      (95, [100]),
      (150, [11]),
      (152, repeated),
      (195, [100]),
      (250, [11]),
      (252, sent.trial(3, values: ["C"], crc: "161 193 196 174 175")),
      (295, [100]),
    ]))

    expect outcome.exit_code == 1 and outcome.stderr.contains("no details arrived for trial 2")
    expect outcome.stdout == response_table([
      "50,50,11,1,1,uncertain_response,100,45,A",
      "95,95,100,,,response,,,",
      "150,150,11,1,1,out_of_order,100,45,A",
      "195,195,100,,,response,,,",
      "250,250,11,1,3,ok,100,45,C",
      "295,295,100,,,response,,,",
    ])
  })
}

test "a stuck sender's repeat isn't ok, though a press damaged its first copy" with scenarios {
  with_tool(() => {
    whole = simulated(abc_plan)
    var samples = whole[..3010] + whole[1010..2000] + whole[4000..]
    fill(edit samples[1200..1210], 100)
    expect decoded(samples, long_window).stdout.lines()[3] == "3000,3002,11,1,1,out_of_order,,,A"
  })
}

test "a trial after a damaged one is out of order unless its number leaves room for that one"
    with scenarios {
  with_tool(() => {
    sent = WirePlan { id: [166, 223, 166], trials: 5 }
    var damaged_first = sent.trial(1, values: ["A"], crc: "188 173 217 166 253")
    fill(edit damaged_first[4..6], 0)  // The numbers of the block and the trial are lost.
    var damaged_fourth = sent.trial(4, values: ["D"], crc: "199 242 163 219 160")
    fill(edit damaged_fourth[4..6], 0)
    input = bursts(500, [
      (14, sent.header(1, crc: "173 201 220 192 176")),
      (50, [11]),
      (52, damaged_first),
      (150, [11]),
      (152, sent.trial(1, values: ["A"], crc: "188 173 217 166 253")),
      (250, [11]),
      (252, sent.trial(3, values: ["C"], crc: "199 254 239 211 186")),
      (350, [11]),
      (352, damaged_fourth),
      (450, [11]),
      (452, sent.trial(5, values: ["E"], crc: "161 186 229 250 179")),
    ])

    outcome = run_command("decode - --glitch 0", input: input)
    expect outcome.exit_code == 1 and outcome.stderr.contains("no details arrived for trial 2")
    expect outcome.stdout == word_table([
      "50,50,11,,,damaged_details,",
      "150,150,11,1,1,out_of_order,A",
      "250,250,11,1,3,ok,C",
      "350,350,11,,,damaged_details,",
      "450,450,11,1,5,ok,E",
    ])
  })
}

test "a marker with no details counts as a damaged one, but neither does before a header"
    with scenarios {
  with_tool(() => {
    sent = WirePlan { id: [183, 200, 196], trials: 3 }
    first_trial = sent.trial(1, values: ["A"], crc: "202 245 218 211 185")
    input = bursts(400, [
      (14, sent.header(1, crc: "210 201 198 185 210")),
      (50, [11]),
      (52, first_trial[..7]),  // This breaks off after its numbers.
      (114, sent.header(1, crc: "210 201 198 185 210")),
      (150, [11]),
      (152, first_trial),
      (250, [11]),
      (350, [11]),
      (352, sent.trial(2, values: ["B"], crc: "176 190 233 163 237")),
    ])

    outcome = run_command("decode - --glitch 0", input: input)
    expect outcome.exit_code == 1 and outcome.stderr.contains("no details arrived for trial 3")
    expect outcome.stdout == word_table([
      "50,50,11,,,damaged_details,",
      "150,150,11,1,1,ok,A",
      "250,250,11,,,no_details,",
      "350,350,11,1,2,out_of_order,B",
    ])
  })
}
