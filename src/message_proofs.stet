// Lemmas for the proof that `decode` undoes `encode`.
part of message

// What `read_numbers` finds in the remaining symbols, after the digits of an unfinished number.
spec fn numbers_in(symbols: [Symbol], partial: Int, is_unfinished: Bool) -> [Int]? {
  decreases symbols.size

  if symbols.size == 0 {
    return if is_unfinished { none } else { some([]) }
  }

  value = Int(symbols[0]) - 160
  number = partial * 48 + value % 48
  if value < 0 or number > Int.max_value() { return none }
  if value >= 48 { return numbers_in(symbols[1..], number, true) }
  if number < 1 { return none }
  later = try numbers_in(symbols[1..], 0, false)
  some([number] + later)
}

proof fn leading_digits_read_back(number: Int, rest: [Symbol]) {
  require 0 <= number <= Int.max_value()
  decreases number
  claim numbers_in(layout.leading_digits(number) + rest, 0, false)
    == numbers_in(rest, number, number > 0)

  if number > 0 {
    leading_digits_read_back(number / 48, [layout.digit(48 + number % 48)] + rest)
  }
}

proof fn numbers_read_back(numbers: [Int]) {
  require every number in numbers { 1 <= number <= Int.max_value() }
  decreases numbers.size
  claim numbers_in(layout.of_numbers(numbers), 0, false) == some(numbers)

  if numbers.size > 0 {
    rest = layout.of_numbers(numbers[1..])
    prove layout.of_numbers(numbers) == layout.of_number(numbers[0]) + rest
    leading_digits_read_back(numbers[0] / 48, [layout.digit(numbers[0] % 48)] + rest)
    numbers_read_back(numbers[1..])
  }
}

spec fn pieces(symbols: [Symbol]) -> [List<Symbol>] { symbols.split_where(symbol => symbol == 132) }

proof fn texts_split_apart(first: [Symbol], texts: [Text]) {
  require not first.has(132)
  decreases texts.size
  claim pieces(first + layout.of_texts(texts))
    == [first] + texts.map(text => layout.of_bytes(text.bytes))

  if texts.size > 0 {
    next = layout.of_bytes(texts[0].bytes)
    prove layout.of_texts(texts) == [132] + next + layout.of_texts(texts[1..])
    texts_split_apart(next, texts[1..])
  }
}

spec fn base_96(symbols: [Symbol]) -> Int {
  last = symbols.last() else return 0
  base_96(symbols[..symbols.size - 1]) * 96 + last - 160
}

// Whether `unseal` will find this message's fields where it looks for them.
spec fn has_parts_of(symbols: [Symbol], sent: Message) -> Bool {
  layout.is_sealed(symbols)
    and (every at in 1..4 { symbols[at] >= 160 })
    and base_96(symbols[1..4]) == layout.plan_of(sent)
    and are_parts_of(parts_of(symbols), sent)
}

spec fn parts_of(symbols: [Symbol]) -> [List<Symbol>] {
  if symbols.size < 10 { [] } else { pieces(symbols[4..symbols.size - 6]) }
}

spec fn are_parts_of(parts: [List<Symbol>], sent: Message) -> Bool {
  parts.size > 0
    and numbers_in(parts[0], 0, false) == some(layout.numbers_of(sent))
    and parts[1..] == layout.texts_of(sent).map(text => layout.of_bytes(text.bytes))
}

proof fn comes_apart(sent: Message) {
  claim has_parts_of(layout.of_message(sent), sent)

  symbols = layout.of_message(sent)
  numbers = layout.of_numbers(layout.numbers_of(sent))
  prove layout.is_sealed(symbols)
  prove symbols[1..4] == layout.plan_id(layout.plan_of(sent))
  prove symbols[4..symbols.size - 6] == numbers + layout.of_texts(layout.texts_of(sent))
  numbers_read_back(layout.numbers_of(sent))
  texts_split_apart(numbers, layout.texts_of(sent))
}

spec fn are_pairs_of(texts: [Text], details: [Detail]) -> Bool {
  texts.size == 2 * details.size and every at, detail in details {
    texts[2 * at] == detail.name and texts[2 * at + 1] == detail.value
  }
}

proof fn names_and_values_alternate(details: [Detail]) {
  claim are_pairs_of(details.flat_map(detail => [detail.name, detail.value]), details)
}
