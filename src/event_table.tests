import ./events { Flag }
import ./filter { Pulse }
import ./message { Detail, Trial }

test "each event is a row, with its details under their names" {
  pulse = Pulse { value: 5, onset: 10, settled: 12, end: 20, is_exact: true }
  trial = Trial { plan: 0, block: 1, number: 2, marker: 5, values: [] }
  word = Detail { name: "word", value: `a, "b"` }
  hand = Detail { name: "hand", value: "left" }
  expect text([
    Event { marker: pulse, trial, details: [word] },
    Event { marker: pulse, flags: [:no_details, :uncertain_onset] },
    Event { trial, details: [hand, word], flags: [:no_marker] },
  ]).lines()
    == [
      "sample,settled,marker,block,trial,status,word,hand",
      `10,12,5,1,2,ok,"a, ""b""",`,
      "10,12,5,,,no_details uncertain_onset,,",
      `,,,1,2,no_marker,"a, ""b""",left`,
    ]
}

test "the status has every flag of a row, in order, whatever else the row has" {
  pulse = Pulse { value: 5, onset: 10, settled: 12, end: 20, is_exact: each(true, false) }
  trial = Trial { plan: 0, block: 1, number: 2, marker: 5, values: [] }
  row = each(
    Event { marker: pulse, label: :plain },
    Event { marker: pulse, label: :response },
    Event { marker: pulse },
    Event { marker: pulse, trial },
    Event { trial },
  )

  // Each bit of `chosen` picks a flag, so this tries every set of them, both ways round.
  for chosen in 0..1 << Flag.all.size {
    picked = Flag.all.filter(flag => ((chosen >> Int(flag)) & 1) == 1)
    for flags in [picked, picked.reversed()] {
      names = flags.map(flag => " {flag.name}").join("")
      expected = if row.label == :plain {
        "plain{names}"
      } else if row.label == :response {
        "response{names}"
      } else if names == "" {
        "ok"
      } else {
        names.trim()
      }

      expect text([Event { ..row, flags }]).lines()[1].cut_last(',').1 == expected
    }
  }
}
