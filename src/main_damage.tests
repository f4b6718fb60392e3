// Tests what `decode` makes of damaged messages, damaged markers and dropouts.
import server/scenarios { CommandResult, run_command }
import ./main {
  as_text, decoded, fill, full_table, messages, plan_text, recording_of, simulated, table_of,
  two_trials, with_tool, word_plan, word_table,
}

const stroop: [u8] = embed "../examples/stroop.csv"

test "a trial with damaged details is flagged, and doesn't get the previous trial's"
    with scenarios {
  with_tool(() => {
    var samples = recording_of(plan_text)
    fill(edit samples[2200..2210], samples[2200] ^ 1)
    expect decoded(samples) == CommandResult {
      exit_code: 1,
      stdout: full_table.replace("11,1,2,ok,left,red", "11,,,damaged_details,,"),
      stderr: messages([
        "sample 2020: a message is damaged",
        "before sample 4020: no details arrived for trial 2",
        "flagged 1 of 4 events",
      ]),
    }
  })
}

test "a dropout from inside one message to inside the next doesn't join the two trials"
    with scenarios {
  with_tool(() => {
    var samples = recording_of(plan_text)
    fill(edit samples[1055..2055], 0)
    expect decoded(samples) == CommandResult {
      exit_code: 1,
      stdout: full_table
        .replace("1000,1000,11,1,1,ok,left,red", "1000,1000,11,,,no_details,,")
        .replace("2000,2000,11,1,2,ok", ",,,1,2,no_marker"),
      stderr: messages([
        "before sample 1020: no details arrived for trial 1",
        "flagged 2 of 4 events",
      ]),
    }
  })
}

test "a trial that left no trace is reported" with scenarios {
  with_tool(() => {
    var samples = recording_of(plan_text)
    fill(edit samples[2000..2900], 0)
    expect decoded(samples) == CommandResult {
      exit_code: 1,
      stdout: full_table.replace("2000,2000,11,1,2,ok,left,red\n", ""),
      stderr: messages(["before sample 4020: no details arrived for trial 2"]),
    }

    expect decoded([]) == CommandResult {
      exit_code: 1,
      stdout: table_of([], []),
      stderr: messages(["no markers were found"]),
    }
  })
}

test "a dropout over a marker's first samples doesn't leave its late row ok" with scenarios {
  with_tool(() => {
    var samples = simulated(stroop)
    whole = run_command("decode - --plain 1", input: as_text(samples))
    expect whole.exit_code == 0

    fill(edit samples[3490..3507], 0)
    expect run_command("decode - --plain 1", input: as_text(samples)) == CommandResult {
      exit_code: 1,
      stdout: whole.stdout.replace("3500,3502,22,1,2,ok", "3507,3507,22,1,2,short_marker"),
      stderr: messages(["flagged 1 of 6 events"]),
    }
  })
}

test "a marker is flagged once it has lost more than glitch + 1 samples" with scenarios {
  with_tool(() => {
    var much_lost = recording_of(two_trials)
    fill(edit much_lost[500..507], 0)
    expect decoded(much_lost) == CommandResult {
      exit_code: 1,
      stdout: word_table(["507,507,22,1,1,short_marker,RED", "1000,1000,22,1,2,ok,BLUE"]),
      stderr: messages(["flagged 1 of 2 events"]),
    }

    var starts_lost = recording_of(two_trials)
    fill(edit starts_lost[500..503], 0)
    fill(edit starts_lost[1000..1004], 0)
    expect decoded(starts_lost) == CommandResult {
      exit_code: 1,
      stdout: word_table(["503,503,22,1,1,ok,RED", "1004,1004,22,1,2,short_marker,BLUE"]),
      stderr: messages(["flagged 1 of 2 events"]),
    }

    var ends_lost = recording_of(two_trials)
    fill(edit ends_lost[509..510], 0)
    fill(edit ends_lost[1008..1010], 0)
    expect decoded(ends_lost, "--glitch 0") == CommandResult {
      exit_code: 1,
      stdout: word_table(["500,500,22,1,1,ok,RED", "1000,1000,22,1,2,short_marker,BLUE"]),
      stderr: messages(["flagged 1 of 2 events"]),
    }
  })
}

test "a dropout inside a marker flags both of its rows" with scenarios {
  with_tool(() => {
    var samples = recording_of(two_trials)
    fill(edit samples[503..506], 0)
    fill(edit samples[1004..1005], 0)
    expect decoded(samples) == CommandResult {
      exit_code: 1,
      stdout: word_table([
        "500,500,22,,,no_details,",
        "506,506,22,1,1,short_marker,RED",
        "1000,1000,22,,,no_details,",
        "1005,1005,22,1,2,uncertain_onset short_marker,BLUE",
      ]),
      stderr: messages(["flagged 4 of 4 events"]),
    }
  })
}

test "neither uneven timing nor a flicker makes a marker short" with scenarios {
  with_tool(() => {
    var samples = recording_of(two_trials)
    fill(edit samples[505..510], 0)    // The first marker lasts for 5 samples.
    fill(edit samples[588..590], 0)    // The fourth value of its message lasts for 8.
    fill(edit samples[1000..1002], 2)  // The second marker is slow to rise, and then flickers.
    fill(edit samples[1005..1007], 6)
    expect decoded(samples)
      == CommandResult { stdout: word_table(["500,500,22,1,1,ok,RED", "1000,1002,22,1,2,ok,BLUE"]) }
  })
}

test "a plain marker that rises out of noise shows its flag" with scenarios {
  with_tool(() => {
    var samples = recording_of(word_plan(["block,,,", "trial,500,22,RED", "plain,1000,1,"]))
    for at in 996..1000 {
      fill(edit samples[at..=at], if at % 2 == 0 { 4 } else { 8 })
    }

    expect decoded(samples, "--plain 1") == CommandResult {
      exit_code: 1,
      stdout: word_table(["500,500,22,1,1,ok,RED", "1000,1000,1,,,plain uncertain_onset,"]),
      stderr: messages(["samples 996 to 999: the lines didn't settle", "flagged 1 of 2 events"]),
    }
  })
}
