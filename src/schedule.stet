// Places messages around markers whose times are fixed. Times are in microseconds, except quiet_ms.
part schedule_proofs

import ./wire { Marker, QuietMillis, Symbol }

// About 31 years, which keeps the arithmetic on times well inside an Int.
pub const max_micros = 1_000_000_000_000_000

pub type Time = Int where 0 <= it <= max_micros

// Up to a minute, so that the length of any message that fits in memory also fits in an Int.
pub type Span = Int where 1 <= it <= 60_000_000

// Every value stays on the lines for `hold`, and then they are at 0 for at least `rest`.
pub data Timing { hold: Span, rest: Span }

// A marker, with the symbols to send right before it, and those to send after its quiet time.
pub data Cue {
  time: Time,
  marker: Marker,
  header: List<Symbol> = [],
  quiet_ms: QuietMillis = 0,
  details: List<Symbol> = [],
}

pub type Role = header | marker | details

pub data Pulse { start: Int, value: u8, role: Role }

// The gap before the first marker starts at time 0.
pub type Gap = before_marker | before_details

// This gap of this cue is too short.
pub data Shortage { cue: Size, gap: Gap, micros: Int }

pub data NoRoom { shortages: List<Shortage> }

fn Timing.slot(self) -> Int { @hold + @rest }

spec fn details_time(cue: Cue, slot: Int) -> Int {
  cue.time + if 1000 * cue.quiet_ms > slot { 1000 * cue.quiet_ms } else { slot }
}

// The trial whose quiet time this cue is a plain marker in, or else the cue itself.
spec fn leader(cues: [Cue], at: Int, slot: Int) -> Int {
  decreases at
  claim result <= at and (result >= 0 or at < 0)

  if not 0 < at < cues.size { return at }
  trial = leader(cues, at - 1, slot)
  is_inside = cues[at].header.size + cues[at].details.size == 0
    and cues[trial].quiet_ms > 0
    and cues[at].time < details_time(cues[trial], slot)
  if is_inside { trial } else { at }
}

// When the last rest ends, of all that's sent before this cue's header and marker.
spec fn free_before(cues: [Cue], at: Int, slot: Int) -> Int {
  previous = cues.get(at - 1) else return 0
  if leader(cues, at, slot) < at { return previous.time + slot }

  trial = cues[leader(cues, at - 1, slot)]
  details_time(trial, slot) + trial.details.size * slot
}

// Whether there's room for this cue's header before its marker, and for the marker and its rest
// before any details that come next.
spec fn has_room(cues: [Cue], at: Int, slot: Int) -> Bool {
  free_before(cues, at, slot) + cues[at].header.size * slot <= cues[at].time
    and if leader(cues, at + 1, slot) == at + 1 {
      cues[at].time + slot <= details_time(cues[leader(cues, at, slot)], slot)
    }
}

spec fn is_spaced(pulses: [Pulse], slot: Int) -> Bool {
  every at in 1..pulses.size { pulses[at - 1].start + slot <= pulses[at].start }
}

fn header_start(cue: Cue, timing: Timing) -> Int { cue.time - cue.header.size * timing.slot() }

fn details_start(cue: Cue, timing: Timing) -> Int {
  cue.time + max(cue.quiet_ms * 1000, timing.slot())
}

// When the lines are free again after the cue.
fn free_time(cue: Cue, timing: Timing) -> Int {
  details_start(cue, timing) + cue.details.size * timing.slot()
}

// Only a plain marker may go ahead of a trial's details, and only if it brings no header.
fn goes_ahead_of(trial: Cue, next: read Cue?, timing: Timing) -> Bool {
  trial.quiet_ms > 0
    and next is some(cue)
    and cue.header.is_empty()
    and cue.details.is_empty()
    and cue.time < details_start(trial, timing)
}

fn shortages(cues: [Cue], timing: Timing) -> List<Shortage> {
  claim result.is_empty()
    == every at in 0..cues.size { has_room(cues, at, timing.hold + timing.rest) }

  var found = List<Shortage>(), free = 0
  var waiting: Size = 0  // The cue whose details are the next to be sent.
  for at, cue in cues {
    spec slot = timing.hold + timing.rest

    invariant waiting == leader(cues, at, slot) and free == free_before(cues, at, slot)
    invariant found.is_empty() == every earlier in 0..at { has_room(cues, earlier, slot) }

    micros = free - header_start(cue, timing)
    if micros > 0 {
      found.push(Shortage { cue: at, gap: :before_marker, micros })
    }

    free = cue.time + timing.slot()
    if goes_ahead_of(cues[waiting], cues.get(at + 1), timing) { continue }

    overrun = free - details_start(cues[waiting], timing)
    if overrun > 0 {
      found.push(Shortage { cue: waiting, gap: :before_details, micros: overrun })
    }

    free = free_time(cues[waiting], timing)
    waiting = at + 1
  }

  found
}

// The times and values of the pulses that leave the eighth line off.
spec fn markers_sent(pulses: [Pulse]) -> [(Int, u8)] {
  pulses.filter(pulse => pulse.value < 128).map(pulse => (pulse.start, pulse.value))
}

spec fn markers_planned(cues: [Cue]) -> [(Int, u8)] {
  cues.map(cue => (Int(cue.time), u8(cue.marker)))
}

spec fn value_count(cues: [Cue]) -> Int { cues.sum(cue => cue.header.size + 1 + cue.details.size) }

// A pulse's start, value and role.
pub spec data Sent { start: Int, value: u8, role: Role }

pub spec fn as_sent(pulses: [Pulse]) -> [Sent] {
  pulses.map(pulse => Sent { start: pulse.start, value: pulse.value, role: pulse.role })
}

spec fn back_to_back(symbols: [Symbol], role: Role, start: Int, slot: Int) -> [Sent] {
  range_list(0, symbols.size).map(at => Sent { start: start + at * slot, value: symbols[at], role })
}

// A cue's header ends at its marker. A trial's details follow the last marker of its quiet time.
spec fn sent_with(cues: [Cue], at: Int, slot: Int) -> [Sent] {
  cue = cues.get(at) else return []
  trial = cues[leader(cues, at, slot)]
  back_to_back(cue.header, :header, cue.time - cue.header.size * slot, slot)
    + [Sent { start: cue.time, value: cue.marker, role: :marker }]
    + if leader(cues, at + 1, slot) == at + 1 {
      back_to_back(trial.details, :details, details_time(trial, slot), slot)
    } else {
      []
    }
}

spec fn sent_before(cues: [Cue], end: Int, slot: Int) -> [Sent] {
  opaque
  range_list(0, end).flat_map(at => sent_with(cues, at, slot))
}

pub spec fn to_send(cues: [Cue], slot: Int) -> [Sent] { sent_before(cues, cues.size, slot) }

spec fn is_marker_of(sent: Sent, cue: Cue) -> Bool {
  sent == Sent { start: cue.time, value: cue.marker, role: :marker }
}

// Whether this value and its rest are clear of the trial's quiet time, unless it's the trial's own
// marker or a plain one.
spec fn keeps_quiet(sent: Sent, trial: Cue, cues: [Cue], slot: Int) -> Bool {
  sent.start + slot <= trial.time
    or sent.start >= trial.time + 1000 * trial.quiet_ms
    or is_marker_of(sent, trial)
    or any plain in cues { plain.details.size == 0 and is_marker_of(sent, plain) }
}

// Returns every value to send, in order of time.
pub fn place(cues: [Cue], timing: Timing) -> List<Pulse> {
  // It's refused exactly when some gap lacks room.
  claim succeeds == every at in 0..cues.size { has_room(cues, at, timing.hold + timing.rest) }

  // No marker is delayed, changed, dropped or added.
  claim if succeeds { markers_sent(result) == markers_planned(cues) }

  // Nothing overlaps, and the lines rest between any two values, even equal ones.
  claim if succeeds { is_spaced(result, timing.hold + timing.rest) }

  // No symbol is dropped to make room.
  claim if succeeds { result.size == value_count(cues) }

  // Each message has its own symbols, in order, and is next to its own marker or its quiet time.
  claim if succeeds { as_sent(result) == to_send(cues, timing.hold + timing.rest) }

  // Nothing has to be sent before time 0.
  claim if succeeds {
    every pulse in result { pulse.start >= 0 }
  }

  // Nothing but the plan's plain markers is sent during a trial's quiet time.
  claim if succeeds {
    every trial in cues {
      if trial.details.size > 0 {
        every sent in as_sent(result) { keeps_quiet(sent, trial, cues, timing.hold + timing.rest) }
      }
    }
  }

  short = shortages(cues, timing)
  if not short.is_empty() { fail NoRoom { shortages: short } }

  slot = timing.slot()
  var pulses = List<Pulse>()
  var waiting: Size = 0  // The cue whose details are the next to be sent.
  for at, cue in cues {
    invariant markers_sent(pulses) == markers_planned(cues[..at])
    invariant waiting == leader(cues, at, slot)
    invariant pulses.size
      == value_count(cues[..at]) - if waiting < at { cues[waiting].details.size } else { 0 }
    invariant as_sent(pulses) == sent_before(cues, at, slot)
    invariant ends_by(pulses, slot, free_before(cues, at, slot))

    prove sent_before(cues, at + 1, slot) == sent_before(cues, at, slot) + sent_with(cues, at, slot)
    put_symbols(edit pulses, cue.header, :header, header_start(cue, timing), slot)
    put_marker(edit pulses, cue, slot)
    if goes_ahead_of(cues[waiting], cues.get(at + 1), timing) { continue }

    trial = cues[waiting]
    put_symbols(edit pulses, trial.details, :details, details_start(trial, timing), slot)
    waiting = at + 1
  }

  prove every at, trial in cues {
    if trial.details.size > 0 {
      every sent in to_send(cues, slot) { keeps_quiet(sent, trial, cues, slot) }
    }
  } by {
    all_cues_keep_quiet(cues, at, cues.size, slot)
  }

  pulses
}

spec fn ends_by(pulses: [Pulse], slot: Int, time: Int) -> Bool {
  pulses.size == 0 or pulses[pulses.size - 1].start + slot <= time
}

fn put_marker(edit pulses: List<Pulse>, cue: Cue, slot: Int) {
  proved require is_spaced(pulses, slot) and ends_by(pulses, slot, cue.time)
  claim is_spaced(pulses, slot) and ends_by(pulses, slot, cue.time + slot)
  claim markers_sent(pulses) == markers_sent(old pulses) + [(Int(cue.time), u8(cue.marker))]
  claim pulses == old pulses + [Pulse { start: cue.time, value: cue.marker, role: :marker }]

  pulses.push(Pulse { start: cue.time, value: cue.marker, role: :marker })
}

fn put_symbols(edit pulses: List<Pulse>, symbols: [Symbol], role: Role, start: Int, slot: Int) {
  proved require is_spaced(pulses, slot) and ends_by(pulses, slot, start)
  claim is_spaced(pulses, slot) and ends_by(pulses, slot, start + symbols.size * slot)
  claim markers_sent(pulses) == markers_sent(old pulses)
  claim pulses.size == (old pulses).size + symbols.size
  claim as_sent(pulses) == as_sent(old pulses) + back_to_back(symbols, role, start, slot)
  claim if start >= 0 and slot > 0 and every pulse in old pulses { pulse.start >= 0 } {
    every pulse in pulses { pulse.start >= 0 }
  }

  for at, value in symbols { pulses.push(Pulse { start: start + at * slot, value, role }) }
}
