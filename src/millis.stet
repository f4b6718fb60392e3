// Times as they are written in files: milliseconds, with up to three decimal places.
import ./schedule { Time }

type Millis = Decimal(3)

pub const expected = "time_ms has to be from 0 to 10^12, with at most three decimal places"

pub fn read(text: Str) -> Time? {
  millis = try Millis.read(text.trim())
  Time.of(millis.units)
}

// The whole milliseconds, and as many decimal places as are needed.
pub spec fn written(micros: Int) -> [u8] {
  whole = signed_decimal(micros / 1000)
  if micros % 1000 == 0 { return whole }
  if micros % 100 == 0 { return whole + ['.'] + zero_padded(micros % 1000 / 100, 1) }
  if micros % 10 == 0 { return whole + ['.'] + zero_padded(micros % 1000 / 10, 2) }
  whole + ['.'] + zero_padded(micros % 1000, 3)
}

// A proof can't see what `without_trailing_zeros` does, so this doesn't use Millis.
pub fn text(micros: Int) -> Text {
  require micros >= 0
  claim result == written(micros)

  var fraction = micros % 1000, places = 3
  if fraction == 0 { return "{micros / 1000}" }
  while fraction % 10 == 0 {
    invariant 1 <= places <= 3 and fraction > 0
    invariant micros % 1000
      == fraction * if places == 3 { 1 } else if places == 2 { 10 } else { 100 }

    fraction /= 10
    places -= 1
  }

  "{micros / 1000}.{fraction.zero_pad(places)}"
}

test read {
  "0"                 => 0
  " 16.667 "          => 16_667
  "1000000000000"     => 1_000_000_000_000_000
  "1000000000000.001" => none
  "16.6667"           => none
  "-1"                => none
  ""                  => none
}

test "a time reads back the same" (time: Time) { expect read(text(time)) == time }

test "every fraction is written as Millis writes it, less its trailing zeros" {
  for micros in 0..=2000 {
    expect text(micros) == Millis.units(micros).text().without_trailing_zeros()
  }
}
