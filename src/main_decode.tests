// Tests how `decode` reads its input, and what it makes of a good recording.
import server/scenarios { CommandResult, run_command }
import ./main {
  bursts, decoded, full_table, messages, plan_text, recording_of, refusal, simulated, table_of,
  with_tool, word_plan, word_table,
}
import ./test_wire { WirePlan }

// With --glitch 0, each change to a number but 0 is a value. A marker has a row, and any other
// number counts towards the positions of the rows after it.
fn check_each_sample_counts(samples: [u8]) {
  var expected = List<Text>()
  for at, sample in samples {
    if 1 <= sample <= 127 and samples.get(at - 1) != sample { expected.push("{at},{at},{sample}") }
  }

  outcome = decoded(samples, "--glitch 0")
  expect outcome.stdout.lines()[1..].map(row => row.split(',').list()[..3].join(",")) == expected

  text = samples.map(sample => "{sample}\n").join("")
  expect run_command("decode - --glitch 0", input: text) == outcome
}

test "decode gets the plan back, from bytes or from text" with scenarios {
  with_tool(() => {
    samples = recording_of(plan_text)
    expect decoded(samples) == CommandResult { stdout: full_table }

    text = samples.map(sample => "{sample}\r\n").join("")
    expect run_command("decode -", input: text) == CommandResult { stdout: full_table }
  })
}

test "a recording that starts a sample before its first value has no warning" with scenarios {
  with_tool(() => {
    expect decoded(simulated("kind,time_ms,marker\nblock,,\ntrial,241,5\n"))
      == CommandResult { stdout: table_of([], ["241,243,5,1,1,ok"]) }
  })
}

test "plain markers are listed, and are flagged unless decode is told of them" with scenarios {
  with_tool(() => {
    samples = recording_of(plan_text.replace("trial,4000", "plain,3980,99,,\ntrial,4000"))
    table_with = full_table.replace("4000,4000", "3980,3980,99,,,STATUS,,\n4000,4000")
    expect decoded(samples, "--plain 98 --plain 99")
      == CommandResult { stdout: table_with.replace("STATUS", "plain") }
    expect decoded(samples) == CommandResult {
      exit_code: 1,
      stdout: table_with.replace("STATUS", "no_details"),
      stderr: messages(["flagged 1 of 5 events"]),
    }

    expect decoded(samples, "--plain 128").exit_code == 2
  })
}

test "decode refuses bad input with 2" with scenarios {
  with_tool(() => {
    expect run_command("decode -", input: "0\n0\n300\n")
      == refusal(2, ["line 3: a sample has to be a whole number from 0 to 255"])
    expect run_command("decode -", input: "0\n0\n\n0\n")
      == refusal(2, ["line 3: a sample is missing"])
    expect run_command("decode plan.csv --glitch -1").exit_code == 2
  })
}

test "with --raw, a marker may be a byte that text would take for a space" with scenarios {
  with_tool(() => {
    samples = [0, 10, 0, 13, 0, 32, 0].flat_map(value => List.filled(5, u8(value)))
    expect decoded(samples, "--plain 10 --plain 13 --plain 32") == CommandResult {
      exit_code: 1,
      stdout: table_of(
        [],
        [
          "5,5,10,,,plain",
          "15,15,13,,,plain",
          "25,25,32,,,plain",
        ],
      ),
      stderr: messages([
        "no message could be read, so check that --glitch suits the sampling rate",
      ]),
    }
  })
}

test "with --raw, every value that a message can have is read as it is" with scenarios {
  with_tool(() => {
    word = "a{List.filled_by(127, at => "{Char(u8(at + 1))}").join("")}é赤z"
    cell = "\"{word.replace("\"", "\"\"")}\""
    samples = recording_of(word_plan(["block,,,", "trial,500,22,{cell}"]))
    expect decoded(samples) == CommandResult { stdout: word_table(["500,500,22,1,1,ok,{cell}"]) }
  })
}

test "every byte is a sample, whatever is beside it" (samples: List<u8>) with scenarios {
  with_tool(() => check_each_sample_counts(samples))
}

test "all 256 bytes are samples, even what text takes for a line ending or a byte-order mark"
    with scenarios {
  with_tool(() => {
    every_byte = List.filled_by(256, at => u8(at))
    check_each_sample_counts([0xef, 0xbb, 0xbf, 13, 10] + every_byte + [5, 13, 10])
  })
}

test "no sample is lost where one read ends and the next begins" with scenarios {
  with_tool(() => check_each_sample_counts(List.filled_by(70_000, at => u8(at / 1000))))
}

test "a message is its marker's within five spacings of its quiet time" with scenarios {
  with_tool(() => {
    sent = WirePlan { id: [227, 175, 192], trials: 4, quiet_ms: 20 }
    input = bursts(300, [
      (4, sent.header(1, values: ["a"], crc: "178 220 186 251 193")),
      (42, [1]),
      (50, [11]),
      (80, sent.trial(1, crc: "206 214 166 227 164")),
      (119, [11]),
      (150, sent.trial(2, crc: "206 181 187 169 189")),
      (200, [11]),
      (210, sent.trial(3, crc: "205 243 249 248 234")),
      (261, [11]),
      (270, sent.trial(4, crc: "206 246 225 202 175")),
    ])

    outcome = run_command("decode - --glitch 0 --rate 1000 --plain 1", input: input)
    expect outcome.exit_code == 1
    expect outcome.stdout == word_table([
      "42,42,1,,,plain,",
      "50,50,11,1,1,ok,a",
      "119,119,11,,,no_details,",
      ",,,1,2,no_marker,a",
      "200,200,11,1,3,ok,a",
      "261,261,11,,,no_details,",
      ",,,1,4,no_marker,a",
    ])
  })
}

test "a quiet time can't be decoded without --rate" with scenarios {
  with_tool(() => {
    sent = WirePlan { id: [199, 241, 167], trials: 1, quiet_ms: 20 }
    input = bursts(92, [
      (4, sent.header(1, values: ["a"], crc: "164 163 169 185 201")),
      (42, [11]),
      (62, sent.trial(1, crc: "200 223 235 251 241")),
    ])

    expect run_command("decode - --glitch 0", input: input)
      == refusal(2, ["this recording has quiet times, so give its --rate"])
    expect run_command("decode - --glitch 0 --rate 0", input: input).exit_code == 2
  })
}

test "--rate makes no difference to a recording without quiet times" with scenarios {
  with_tool(() => {
    expect decoded(recording_of(plan_text), "--rate 7") == CommandResult { stdout: full_table }
  })
}
