// Places messages around markers whose times are fixed. All times are in microseconds.
import ./wire { Marker, Symbol }

// About 31 years, which keeps the arithmetic on times well inside an Int.
pub const max_micros = 1_000_000_000_000_000

pub type Time = Int where 0 <= it <= max_micros

// Up to a minute, so that the length of any message that fits in memory also fits in an Int.
pub type Span = Int where 1 <= it <= 60_000_000

// Every value stays on the lines for `hold`, and then they are at 0 for at least `rest`.
pub data Timing { hold: Span, rest: Span }

// A marker, with the symbols to send right before it and right after it.
pub data Cue { time: Time, marker: Marker, header: List<Symbol> = [], details: List<Symbol> = [] }

pub type Role = header | marker | details

pub data Pulse { start: Int, value: u8, role: Role }

// The gap before the marker of this cue is too short. For the first cue, it starts at time 0.
pub data Shortage { cue: Size, micros: Int }

pub data NoRoom { shortages: List<Shortage> }

fn Timing.slot(self) -> Int { @hold + @rest }

// Whether the gap before a marker holds the previous marker, that one's details and this one's
// header, each value with its rest.
spec fn has_room(cues: [Cue], at: Int, timing: Timing) -> Bool {
  if at == 0 {
    return cues[0].time >= cues[0].header.size * (timing.hold + timing.rest)
  }

  values = 1 + cues[at - 1].details.size + cues[at].header.size
  cues[at].time - cues[at - 1].time >= values * (timing.hold + timing.rest)
}

spec fn is_spaced(pulses: [Pulse], slot: Int) -> Bool {
  every at in 1..pulses.size { pulses[at - 1].start + slot <= pulses[at].start }
}

fn header_start(cue: Cue, timing: Timing) -> Int { cue.time - cue.header.size * timing.slot() }

// When the lines are free again after the cue.
fn free_time(cue: Cue, timing: Timing) -> Int { cue.time + (1 + cue.details.size) * timing.slot() }

fn shortages(cues: [Cue], timing: Timing) -> List<Shortage> {
  claim result.is_empty() == every at in 0..cues.size { has_room(cues, at, timing) }

  var found = List<Shortage>()
  for at, cue in cues {
    free = if at == 0 { 0 } else { free_time(cues[at - 1], timing) }
    micros = free - header_start(cue, timing)
    if micros > 0 { found.push(Shortage { cue: at, micros }) }
  }

  found
}

// The times and values of the pulses that leave the eighth line off.
spec fn markers_sent(pulses: [Pulse]) -> [(Int, u8)] {
  pulses.filter(pulse => pulse.value < 128).map(pulse => (pulse.start, pulse.value))
}

spec fn markers_planned(cues: [Cue]) -> [(Int, u8)] {
  cues.map(cue => (Int(cue.time), u8(cue.marker)))
}

spec fn value_count(cues: [Cue]) -> Int { cues.sum(cue => cue.header.size + 1 + cue.details.size) }

// A pulse's start, value and role.
pub spec data Sent { start: Int, value: u8, role: Role }

pub spec fn as_sent(pulses: [Pulse]) -> [Sent] {
  pulses.map(pulse => Sent { start: pulse.start, value: pulse.value, role: pulse.role })
}

spec fn back_to_back(symbols: [Symbol], role: Role, start: Int, slot: Int) -> [Sent] {
  range_list(0, symbols.size).map(at => Sent { start: start + at * slot, value: symbols[at], role })
}

// Each cue's header ends at its marker, and its details follow at once.
pub spec fn to_send(cues: [Cue], slot: Int) -> [Sent] {
  cues.flat_map(
    cue => back_to_back(cue.header, :header, cue.time - cue.header.size * slot, slot)
      + [Sent { start: cue.time, value: cue.marker, role: :marker }]
      + back_to_back(cue.details, :details, cue.time + slot, slot)
  )
}

// Returns every value to send, in order of time.
pub fn place(cues: [Cue], timing: Timing) -> List<Pulse> {
  // It's refused exactly when some gap lacks room.
  claim succeeds == every at in 0..cues.size { has_room(cues, at, timing) }

  // No marker is delayed, changed, dropped or added.
  claim if succeeds { markers_sent(result) == markers_planned(cues) }

  // Nothing overlaps, and the lines rest between any two values, even equal ones.
  claim if succeeds { is_spaced(result, timing.hold + timing.rest) }

  // No symbol is dropped to make room.
  claim if succeeds { result.size == value_count(cues) }

  // Each message has its own symbols, in order, and is next to its own marker.
  claim if succeeds { as_sent(result) == to_send(cues, timing.hold + timing.rest) }

  // Nothing has to be sent before time 0.
  claim if succeeds {
    every pulse in result { pulse.start >= 0 }
  }

  short = shortages(cues, timing)
  if not short.is_empty() { fail NoRoom { shortages: short } }

  slot = timing.slot()
  var pulses = List<Pulse>()
  for at, cue in cues {
    invariant markers_sent(pulses) == markers_planned(cues[..at])
    invariant pulses.size == value_count(cues[..at])
    invariant as_sent(pulses) == to_send(cues[..at], slot)
    invariant if at > 0 {
      ends_by(pulses, slot, cues[at - 1].time + (1 + cues[at - 1].details.size) * slot)
    }

    put_symbols(edit pulses, cue.header, :header, header_start(cue, timing), slot)
    put_marker(edit pulses, cue, slot)
    put_symbols(edit pulses, cue.details, :details, cue.time + slot, slot)
  }

  pulses
}

spec fn ends_by(pulses: [Pulse], slot: Int, time: Int) -> Bool {
  pulses.size == 0 or pulses[pulses.size - 1].start + slot <= time
}

fn put_marker(edit pulses: List<Pulse>, cue: Cue, slot: Int) {
  proved require is_spaced(pulses, slot) and ends_by(pulses, slot, cue.time)
  claim is_spaced(pulses, slot) and ends_by(pulses, slot, cue.time + slot)
  claim markers_sent(pulses) == markers_sent(old pulses) + [(Int(cue.time), u8(cue.marker))]
  claim pulses == old pulses + [Pulse { start: cue.time, value: cue.marker, role: :marker }]

  pulses.push(Pulse { start: cue.time, value: cue.marker, role: :marker })
}

fn put_symbols(edit pulses: List<Pulse>, symbols: [Symbol], role: Role, start: Int, slot: Int) {
  proved require is_spaced(pulses, slot) and ends_by(pulses, slot, start)
  claim is_spaced(pulses, slot) and ends_by(pulses, slot, start + symbols.size * slot)
  claim markers_sent(pulses) == markers_sent(old pulses)
  claim pulses.size == (old pulses).size + symbols.size
  claim as_sent(pulses) == as_sent(old pulses) + back_to_back(symbols, role, start, slot)
  claim if start >= 0 and slot > 0 and every pulse in old pulses { pulse.start >= 0 } {
    every pulse in pulses { pulse.start >= 0 }
  }

  for at, value in symbols { pulses.push(Pulse { start: start + at * slot, value, role }) }
}
