test "each value is followed by a rest" {
  pulses = [
    Pulse { start: 500, value: 7, role: :marker },
    Pulse { start: 3500, value: 130, role: :details },
  ]
  expect text(pulses, Timing { hold: 1500, rest: 1500 })
    == "time_ms,value,role\n0.5,7,marker\n2,0,rest\n3.5,130,details\n5,0,rest\n"
}

test "a schedule reads back as its writes" {
  file = text([Pulse { start: 500, value: 7, role: :marker }], Timing { hold: 1500, rest: 1 })
  expect read(file) == [Write { time: 500, value: 7 }, Write { time: 2000, value: 0 }]
}

test "a mistake is refused at its line" {
  expect read("kind,time_ms,marker\n") fails BadLine { line: 1, .. }
  expect read("time_ms,value\n5,1\n{each("5,0", "x,0", "6,256", "6")}") fails BadLine {
    line: 3,
    ..,
  }
}
