// Spells out messages as README.md does under "On the wire", for the tests of the command.
//
// This must not call `encode` or compute a checksum. Each test gives its messages' `crc`, which was
// worked out independently of this program. A checksum covers every value before it, so the program
// only agrees if the whole message is as it was worked out, and says what the test says it does.

// `id` is the plan's id as it's sent, and `quiet_ms` is for the trials that don't give their own.
pub data WirePlan { id: List<u8>, trials: Int, columns: List<Text> = ["word"], quiet_ms: Int = 0 }

// Any values that are left off are empty.
pub fn WirePlan.header(self, block: Int, values: [Str] = [], crc: Str) -> List<u8> {
  var texts = List<Str>()
  for at, name in @columns { texts.extend([name[..], values.get(at) else ""]) }
  spelled(129, @id, [block, @trials], texts, crc)
}

pub fn WirePlan.trial(
  self,
  number: Int,
  block: Int = 1,
  marker: Int = 11,
  quiet_ms: Int? = none,
  values: [Str] = [],
  crc: Str,
) -> List<u8> {
  var numbers: List<Int> = [block, number, marker]
  quiet = quiet_ms else @quiet_ms
  if quiet > 0 { numbers.push(quiet) }
  spelled(130, @id, numbers, values, crc)
}

fn spelled(start: u8, id: [u8], numbers: [Int], texts: [Str], crc: Str) -> List<u8> {
  checksum = crc.words().map(word => u8(word.to_int() else panic("a crc is five numbers")))
  [start]
    + id
    + numbers.flat_map(number => digits(number))
    + texts.flat_map(text => letters(text))
    + checksum
    + [131]
}

fn digits(number: Int) -> List<u8> {
  require number < 48 * 48

  if number < 48 { [u8(160 + number)] } else { [u8(208 + number / 48), u8(160 + number % 48)] }
}

fn letters(text: Str) -> List<u8> {
  var values: List<u8> = [132]
  for byte in text.bytes {
    if 32 <= byte <= 127 {
      values.push(128 + byte)
    } else {
      values.extend([133 + byte / 64, 160 + byte % 64])
    }
  }

  values
}
