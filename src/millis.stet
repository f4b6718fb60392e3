// Times as they are written in files: milliseconds, with up to three decimal places.
import ./schedule { Time }

type Millis = Decimal(3)

pub const expected = "time_ms has to be from 0 to 10^12, with at most three decimal places"

pub fn read(text: Str) -> Time? {
  millis = try Millis.read(text.trim())
  Time.of(millis.units)
}

pub fn text(micros: Int) -> Text { Millis.units(micros).text().without_trailing_zeros() }

test read {
  "0"                 => 0
  " 16.667 "          => 16_667
  "1000000000000"     => 1_000_000_000_000_000
  "1000000000000.001" => none
  "16.6667"           => none
  "-1"                => none
  ""                  => none
}

test "a time reads back the same" (time: Time) { expect read(text(time)) == time }
