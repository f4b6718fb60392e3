// A schedule as CSV, with a row for each time that a number is written to the lines.
import ./millis
import ./schedule { Pulse, Timing }
import ./wire

pub fn text(pulses: [Pulse], timing: Timing) -> Text {
  var out = "time_ms,value,role\n"
  for pulse in pulses {
    out.add("{millis.text(pulse.start)},{pulse.value},{pulse.role.name}\n")
    out.add("{millis.text(pulse.start + timing.hold)},{wire.rest},rest\n")
  }

  out
}

test "each value is followed by a rest" {
  pulses = [
    Pulse { start: 500, value: 7, role: :marker },
    Pulse { start: 3500, value: 130, role: :details },
  ]
  expect text(pulses, Timing { hold: 1500, rest: 1500 })
    == "time_ms,value,role\n0.5,7,marker\n2,0,rest\n3.5,130,details\n5,0,rest\n"
}
