fn pulses_of(values: [u8]) -> List<Pulse> {
  List.filled_by(values.size, at => Pulse {
    value: values[at],
    onset: at * 10,
    settled: at * 10,
    end: at * 10 + 5,
    is_exact: true,
  })
}

fn sent(content: message.Message) -> List<u8> { message.encode(content).map(symbol => u8(symbol)) }

fn header_with(names: [Text]) -> List<u8> {
  details = names.map(name => message.Detail { name, value: "" })
  sent(:header(Header { plan: 0, block: 1, trials_in_plan: 1, details }))
}

fn sample_trial() -> Trial {
  Trial { plan: 0, block: 1, number: 1, marker: 5, values: ["a"] }
}

fn kinds(values: [u8]) -> Text {
  split(pulses_of(values))
    .map(frame => match frame {
      :marker(_) => "marker"
      :header(_) => "header"
      :details(_) => "details"
      :damaged(_) => "damaged"
    })
    .join(" ")
}

test "pulses are grouped into markers and messages" {
  expect kinds(header_with(["a"]) + [5] + sent(:trial(sample_trial())) + [127])
    == "header marker details marker"
  expect kinds([]) == ""
}

test "damage stops at the next marker or message" {
  details = sent(:trial(sample_trial()))
  expect kinds(details[..6] + details) == "damaged details"
  expect kinds(details[6..] + details) == "damaged details"
  expect kinds(details[..6] + header_with([])) == "damaged header"
  expect kinds(details[..6] + [5] + details[6..]) == "damaged marker damaged"
  expect kinds(details + [128]) == "details damaged"
}

test "a header whose names would clash in the table is refused" {
  expect kinds(header_with(["a", "a"]) + header_with(["status"]) + header_with([""]))
    == "damaged damaged damaged"
}

test "a stall is a message's longest gap, and doesn't change its spacing" {
  var pulses = pulses_of(sent(:trial(sample_trial())))
  for edit pulse in pulses[4..] {
    pulse.onset += 5000
    pulse.end += 5000
  }

  expect split(pulses) == [
    :details(Received {
      trial: sample_trial(),
      start: 0,
      spacing: 10,
      longest_gap: 5010,
      shortest_length: 5,
    }),
  ]
}

test "damage is placed at its first symbol's onset" {
  expect split([Pulse { value: 200, onset: 7, settled: 9, end: 12, is_exact: true }])
    == [:damaged(7)]
}

test "an older recording's header may have names that a plan with quiet times can't" {
  expect kinds(header_with(["quiet_ms", "response_marker", "rt_ms"])) == "header"
}
