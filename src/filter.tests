// Each digit is a sample.
fn filtered(digits: Str, glitch: Size) -> Filter {
  var filter = Filter.new(glitch)
  for digit in digits.bytes { filter.add(digit - '0') }
  filter
}

// Lists each pulse as value@onset/settled, with ? if it isn't exact, and then the noise.
fn found(digits: Str, glitch: Size) -> Text {
  filter = filtered(digits, glitch)
  pulses = filter.pulses.map(
    pulse => "{pulse.value}@{pulse.onset}/{pulse.settled}{if pulse.is_exact { "" } else { "?" }}"
  )
  (pulses + filter.all_noise().map(noise => "noise {noise.start}..{noise.end}")).join(" ")
}

test "transitional values are dropped, and the onset is the first change" {
  expect found("000777000", 2) == "7@3/3"
  expect found("0001377764000", 2) == "7@3/5"
  expect found("0007077707000", 2) == "7@3/5"
  expect found("00090000", 2) == ""
  expect found("0120", 0) == "1@1/1 2@2/2?"
  expect found("", 2) == ""
}

test "two equal values remain two, even if the rest between them is one sample" {
  expect found("000555000555000", 2) == "5@3/3 5@9/9"
  expect found("0005550555000", 2) == "5@3/3 5@7/7?"
}

test "a line that flickers doesn't split a value" { expect found("0005554555000", 2) == "5@3/3" }

test "a value lasts from its onset through its last steady sample" {
  expect filtered("0001377764000", 2).pulses.map(pulse => pulse.length()) == [5]
  expect filtered("00055541455545000", 2).pulses.map(pulse => pulse.length()) == [9]
  expect filtered("00055550555", 2).pulses.map(pulse => pulse.length()) == [4, 3]
}

test "an onset isn't exact after a slow change, another value or the start of the recording" {
  expect found("000137555000", 2) == "5@6/6? noise 3..6"
  expect found("000444555000", 2) == "4@3/3 5@6/6?"
  expect found("555000", 2) == "5@0/0?"
}

test "lines that never settle are noise" {
  expect found("00055455000", 2) == "noise 3..8"
  expect found("000121", 2) == "noise 3..6"
}

test "the zeros that begin a recording aren't noise, but too few of them aren't a rest" {
  expect found("0011555000", 2) == "5@4/4?"
  expect found("0131555000", 2) == "5@4/4? noise 1..4"
  expect found("0100555000", 2) == "5@4/4? noise 1..4"
  expect found("0011", 2) == ""
  expect found("00121", 2) == "noise 2..5"
}

type Small = Int where 0 <= it <= 3
type Length = Int where 1 <= it <= 5

// This works on whole runs, from the rules in README.md.
test "matches a plain model" (pieces: List<(Small, Length)>, glitch: Small) {
  digits = pieces.map(((value, length)) => "{value}".repeat(length)).join("")
  var runs = List<(u8, Int, Int)>(), position = 0
  for run in digits.bytes.chunks_by(digit => digit) {
    runs.push((run[0] - '0', position, position + run.size))
    position += run.size
  }

  steady = runs.filter(((_, start, end)) => end - start > glitch)
  var expected = List<Pulse>()
  for at, (value, settled, steady_end) in steady {
    if value == 0 { continue }
    var pulse = Pulse { value, onset: settled, settled, end: steady_end, is_exact: false }
    if steady.get(at - 1) is some((previous, _, end)) {
      if previous == value and not digits[end..settled].has('0') {
        expected[expected.size - 1].end = steady_end
        continue
      }

      if previous == 0 and settled - end <= glitch {
        pulse = Pulse { ..pulse, onset: end, is_exact: true }
      }
    }

    expected.push(pulse)
  }

  filter = filtered(digits, glitch)
  expect filter.pulses == expected

  // Noise is what lies between the steady runs, if it's longer than a glitch. The zeros that begin
  // the recording are never part of it.
  ends = [digits.bytes.find_where(digit => digit != '0') else digits.size]
    + steady.map(((_, _, end)) => end)
  starts = steady.map(((_, start, _)) => start) + [digits.size]
  between = List.filled_by(ends.size, at => Noise { start: ends[at], end: starts[at] })
  expect filter.all_noise() == between.filter(noise => noise.end - noise.start > glitch)
}
