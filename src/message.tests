fn sample_trial() -> Message {
  :trial(Trial { plan: 100, block: 2, number: 50, marker: 11, values: ["red", "", "é"] })
}

fn sample_header() -> Message {
  details: List<Detail> = [Detail { name: "hand", value: "L" }]
  :header(Header { plan: 100, block: 2, trials_in_plan: 3, details })
}

// Old recordings have to stay readable. These were worked out separately, with Python's zlib.
test "the symbols on the wire don't change" {
  expect encode(sample_trial()) == [
    130, 160, 161, 164, 162, 209, 162, 171, 132, 242, 229, 228, 132, 132, 136, 163, 135, 201,
    192, 185, 250, 209, 179, 131,
  ]
  expect encode(sample_header()) == [
    129, 160, 161, 164, 162, 163, 132, 232, 225, 238, 228, 132, 204, 195, 177, 253, 234, 204, 131,
  ]
}

test "every message reads back the same" (message: Message) {
  symbols = encode(message)
  expect decode(symbols) == message

  // A recording is cut into messages at these symbols.
  inside = symbols[1..symbols.size - 1]
  expect not inside.any(symbol => [header_start, trial_start, end].has(symbol))
}

test "the largest numbers and awkward text read back the same" {
  message = Message.trial(Trial {
    plan: plan_id_count - 1,
    block: Int.max_value(),
    number: 48 * 48,
    marker: 127,
    quiet_ms: 60_000,
    values: ["\u{0}\u{1f} \u{7f}\n", "赤🙂", "aaaa", ""],
  })

  expect decode(encode(message)) == message
}

test "a message with any one symbol changed, added or lost is refused" {
  for message in [sample_trial(), sample_header()] {
    sent = encode(message)
    for at in 0..sent.size {
      expect decode(sent[..at]) is none
      expect decode(sent[..at] + sent[at + 1..]) is none
      for value in 128..=255 {
        other = Symbol(value)
        expect decode(sent[..at] + [other] + sent[at..]) is none
        if other != sent[at] { expect decode(sent[..at] + [other] + sent[at + 1..]) is none }
      }
    }
  }
}

fn with_checksum(take body: List<Symbol>) -> List<Symbol> { body + checksum(body) + [end] }

test "a good checksum doesn't excuse bad fields" {
  start: List<Symbol> = [trial_start, 160, 160, 160]
  expect decode(with_checksum(start + [161, 161, 161])) is not none
  expect decode(with_checksum(start + [161, 161])) is none
  expect decode(with_checksum(start + [161, 161, 160])) is none       // The marker is 0.
  expect decode(with_checksum(start + [161, 161, 211, 160])) is none  // The marker is 144.
  expect decode(with_checksum(start + [161, 161, 161, 209])) is none  // A number is unfinished.
  expect decode(with_checksum(start + List.filled(20, Symbol(255)) + [161, 161, 161])) is none
  expect decode(with_checksum(start + [161, 161, 161, 132, 136])) is none
  expect decode(with_checksum(start + [161, 161, 161, 132, 136, 223])) is none  // It isn't UTF-8.
  expect decode(with_checksum(start + [161, 161, 161, 132, 137, 160])) is none
  expect decode(with_checksum(start + [161, 161, 161, 132, 136, 255])) is none
  expect decode(with_checksum([header_start, 160, 160, 160, 161, 161, 132, 225])) is none
  expect decode(with_checksum([header_start, 160, 160, 160, 161])) is none
  expect decode(with_checksum([128, 160, 160, 160, 161, 161, 161])) is none
}

test "a quiet time is a trial's fourth number, from 1 to 60,000" {
  start: List<Symbol> = [trial_start, 160, 160, 160, 161, 162, 171]
  trial = Trial { plan: 0, block: 1, number: 2, marker: 11, quiet_ms: 60_000, values: [] }
  expect encode(:trial(trial)) == with_checksum(start + [234, 210, 160])
  expect decode(with_checksum(start + [161])) == :trial(Trial { ..trial, quiet_ms: 1 })
  expect decode(with_checksum(start + [160])) is none
  expect decode(with_checksum(start + [234, 210, 161])) is none
  expect decode(with_checksum(start + [161, 161])) is none  // There's a fifth number.
}
