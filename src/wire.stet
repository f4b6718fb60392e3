// What the numbers on the eight lines mean. The lines rest at 0 between any two of them.

pub const rest: u8 = 0

// A stimulus marker, which leaves the eighth line off.
pub type Marker = u8 where 1 <= it <= 127

// One value of a message. The eighth line is on, so it can't be taken for a marker.
pub type Symbol = u8 where it >= 128

// How long after its marker a trial's message starts. With 0, it follows at once.
pub type QuietMillis = Int where 0 <= it <= 60_000

pub fn read_marker(text: Str) -> Marker? { Marker.of(try text.to_int()) }

pub fn read_quiet_millis(text: Str) -> QuietMillis? { QuietMillis.of(try text.to_int()) }
