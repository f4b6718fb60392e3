fn samples(text: Str) -> List<u8> {
  var parser = Parser.new(), found = List<u8>()
  for line in text.split('\n') {
    if parser.read(line) is some(sample) { found.push(sample) }
  }

  found
}

test "samples may be integers or whole floats" {
  expect samples("0\n 255\t\n5.0\n1.300000000000000000e+02\n\n") == [0, 255, 5, 130]
}

test "a sample that isn't a whole number from 0 to 255 is refused at its line" {
  bad = each("256", "-1", "4.5", "nan", "inf", "1e300", "trigger", "1,2")
  expect samples("0\n{bad}\n0") fails BadLine { line: 2, .. }
}

test "a blank line before a sample is refused" {
  expect samples("0\n\n\n0") fails BadLine { line: 2, .. }
}
