import ./filter { Pulse }
import ./message { Detail, Trial }

test "each event is a row, with its details under their names" {
  pulse = Pulse { value: 5, onset: 10, settled: 12, end: 20, is_exact: true }
  trial = Trial { plan: 0, block: 1, number: 2, marker: 5, values: [] }
  word = Detail { name: "word", value: `a, "b"` }
  hand = Detail { name: "hand", value: "left" }
  expect text([
    Event { marker: pulse, trial, details: [word] },
    Event { marker: pulse, flags: [:no_details, :uncertain_onset] },
    Event { trial, details: [hand, word], flags: [:no_marker] },
  ]).lines()
    == [
      "sample,settled,marker,block,trial,status,word,hand",
      `10,12,5,1,2,ok,"a, ""b""",`,
      "10,12,5,,,no_details uncertain_onset,,",
      `,,,1,2,no_marker,"a, ""b""",left`,
    ]
}
