// Turns block headers and trial details into symbols, and back.
//
// A message is a start symbol, a plan id, some numbers, some texts, a checksum and an end symbol.
// README.md has the layout.
part message_proofs

import crc
import ./layout
import ./wire { Marker, QuietMillis, Symbol }

pub const header_start: Symbol = 129
pub const trial_start: Symbol = 130
pub const end: Symbol = 131
const text_start: Symbol = 132

// 133 to 136 give the top two bits of a byte that isn't printable ASCII. A digit has the other six.
const first_escape = 133

// 160 to 255 are the digits 0 to 95, or in a text, the ASCII characters 32 to 127.
const first_digit = 160
const radix = 96
const place_values = [radix * radix * radix * radix, radix * radix * radix, radix * radix, radix, 1]

// A number's digits are below 48, and 48 is added to each but its last.
const number_radix = 48

const plan_id_digits = 3
const checksum_digits = 5  // This is enough for all 32 bits.

pub const plan_id_count = radix * radix * radix

// Tells apart the plans whose messages may be in one recording.
pub type PlanId = Int where 0 <= it < plan_id_count

// Blocks and trials are each counted from 1, through the whole plan.
pub type Ordinal = Int where it >= 1

// A column of the plan, and the value that the block's trials inherit for it, which may be empty.
pub data Detail { name: Text, value: Text }

pub data Header { plan: PlanId, block: Ordinal, trials_in_plan: Ordinal, details: List<Detail> }

pub fn Header.names(self) -> List<Text> { @details.map(detail => detail.name) }

// `values` are in the order of the header's details. One that's empty or left off is inherited.
pub data Trial {
  plan: PlanId,
  block: Ordinal,
  number: Ordinal,
  marker: Marker,
  quiet_ms: QuietMillis = 0,
  values: List<Text>,
}

pub type Message = header(Header) | trial(Trial)

// What both kinds of message have between the start symbol and the checksum.
data Fields { plan: PlanId, numbers: List<Ordinal>, texts: List<Text> }

pub fn encode(message: Message) -> List<Symbol> {
  claim result == layout.of_message(message)
  claim never panics

  match message {
    :header(header) => seal(header_start, Fields {
      plan: header.plan,
      numbers: [header.block, header.trials_in_plan],
      texts: header.details.flat_map(detail => [detail.name, detail.value]),
    })
    :trial(trial) => {
      var numbers: List<Ordinal> = [trial.block, trial.number, Int(trial.marker)]
      if trial.quiet_ms > 0 { numbers.push(trial.quiet_ms) }
      seal(trial_start, Fields { plan: trial.plan, numbers, texts: trial.values })
    }
  }
}

// Returns none unless the symbols are one whole, undamaged message.
pub fn decode(symbols: [Symbol]) -> Message? {
  claim never panics
  claim every sent: Message {
    if symbols == layout.of_message(sent) { result == sent }
  }

  claim if result is not none { layout.is_sealed(symbols) }

  Fields { plan, numbers, texts } = try unseal(symbols)
  if symbols[0] == header_start {
    [block, trials_in_plan] = numbers[..] else return none
    prove every sent: Header {
      if symbols == layout.of_message(:header(sent)) { are_pairs_of(texts, sent.details) }
    } by {
      names_and_values_alternate(sent.details)
    }

    if texts.size % 2 != 0 { return none }
    details = texts.chunks(2).map(pair => Detail { name: pair[0], value: pair[1] })
    prove details.size * 2 == texts.size
    prove are_pairs_of(texts, details)
    prove every sent: Header {
      if symbols == layout.of_message(:header(sent)) { details == sent.details }
    }

    return :header(Header { plan, block, trials_in_plan, details })
  }

  if symbols[0] != trial_start { return none }
  if numbers.size > 4 { return none }
  [block, number, code, ..] = numbers[..] else return none
  quiet_ms = try QuietMillis.of(if numbers.size == 4 { numbers[3] } else { 0 })
  :trial(Trial { plan, block, number, marker: try Marker.of(code), quiet_ms, values: texts })
}

pub proof fn reads_back(sent: Message) { claim decode(encode(sent)) == sent }

fn seal(start: Symbol, fields: Fields) -> List<Symbol> {
  claim result == layout.sealed(layout.body(start, fields.plan, fields.numbers, fields.texts))

  var symbols: List<Symbol> = [start]
  symbols.append(fixed_digits(fields.plan, plan_id_digits))
  for at, number in fields.numbers {
    invariant symbols == layout.body(start, fields.plan, fields.numbers[..at], [])

    symbols.append(number_digits(number))
  }

  for at, text in fields.texts {
    invariant symbols == layout.body(start, fields.plan, fields.numbers, fields.texts[..at])

    put_text(edit symbols, text)
  }

  symbols.append(checksum(symbols))
  symbols.push(end)
  symbols
}

fn unseal(symbols: [Symbol]) -> Fields? {
  claim every sent: Message {
    if symbols == layout.of_message(sent) {
      result is some(fields)
        and fields.plan == layout.plan_of(sent)
        and fields.numbers == layout.numbers_of(sent)
        and fields.texts == layout.texts_of(sent)
    }
  }

  claim if result is not none { layout.is_sealed(symbols) }

  prove every sent: Message {
    if symbols == layout.of_message(sent) { has_parts_of(symbols, sent) }
  } by {
    comes_apart(sent)
  }

  fields_at = 1 + plan_id_digits
  checksum_at = symbols.size - 1 - checksum_digits
  if checksum_at < fields_at { return none }
  if symbols[checksum_at..] != checksum(symbols[..checksum_at]) + [end] { return none }

  var plan = 0
  for at, symbol in symbols[1..fields_at] {
    invariant plan == base_96(symbols[1..1 + at])

    plan = plan * radix + try digit_value(symbol)
  }

  parts = split_at_texts(symbols[fields_at..checksum_at])

  var texts = List<Text>()
  for at, part in parts[1..] {
    invariant every sent: Message {
      if symbols == layout.of_message(sent) { texts == layout.texts_of(sent)[..at] }
    }

    prove every sent: Message {
      if symbols == layout.of_message(sent) {
        at < layout.texts_of(sent).size and part == layout.of_bytes(layout.texts_of(sent)[at].bytes)
      }
    }

    texts.push(try read_text(part))
  }

  Fields { plan, numbers: try read_numbers(parts[0]), texts }
}

// The first part has the numbers, and each of the others has a text.
fn split_at_texts(symbols: [Symbol]) -> List<[Symbol]> {
  claim result == pieces(symbols)

  symbols.split_where(symbol => symbol == text_start)
}

fn checksum(symbols: [Symbol]) -> List<Symbol> {
  claim result == layout.checksum(symbols)

  fixed_digits(crc.crc32(0, symbols.map(symbol => u8(symbol))), checksum_digits)
}

fn digit(value: Int) -> Symbol { Symbol(first_digit + value) }

fn digit_value(symbol: Symbol) -> Int? {
  if symbol >= first_digit { Int(symbol) - first_digit } else { none }
}

fn fixed_digits(number: Int, count: Size) -> List<Symbol> {
  places = place_values[place_values.size - count..]
  places.map(place => digit(number / place % radix))
}

fn number_digits(number: Ordinal) -> List<Symbol> {
  claim result == layout.of_number(number)

  var digits: List<Symbol> = [digit(number % number_radix)], higher = number / number_radix
  while higher > 0 {
    invariant layout.leading_digits(higher) + digits == layout.of_number(number)

    digits.insert(0, digit(number_radix + higher % number_radix))
    higher /= number_radix
  }

  digits
}

fn read_numbers(symbols: [Symbol]) -> List<Ordinal>? {
  claim if numbers_in(symbols, 0, false) is some(all) { result is some(found) and found == all }

  var numbers = List<Ordinal>(), number = 0, is_unfinished = false
  for at, symbol in symbols {
    invariant number >= 0
    invariant if numbers_in(symbols, 0, false) is some(all) {
      numbers_in(symbols[at..], number, is_unfinished) is some(later) and all == numbers + later
    }

    value = try digit_value(symbol)
    shifted = try number.checked_mul(number_radix)
    number = try shifted.checked_add(value % number_radix)
    is_unfinished = value >= number_radix
    if not is_unfinished {
      numbers.push(try Ordinal.of(number))
      number = 0
    }
  }

  if is_unfinished { none } else { numbers }
}

fn put_text(edit symbols: List<Symbol>, text: Str) {
  claim symbols == old symbols + [132] + layout.of_bytes(text.bytes)

  symbols.push(text_start)
  for byte in text.bytes {
    if 32 <= byte <= 127 {
      symbols.push(digit(byte - 32))
    } else {
      symbols.push(Symbol(first_escape + byte / 64))
      symbols.push(digit(byte % 64))
    }
  }
}

fn read_text(symbols: [Symbol]) -> Text? {
  claim every text: Text {
    if symbols == layout.of_bytes(text.bytes) { result == text }
  }

  var bytes = List<u8>(), at = 0
  while at < symbols.size {
    invariant every text: Text {
      if symbols == layout.of_bytes(text.bytes) {
        bytes.is_prefix_of(text.bytes)
          and symbols[at..] == layout.of_bytes(text.bytes[bytes.size..])
      }
    }

    if digit_value(symbols[at]) is some(value) {
      bytes.push(u8(32 + value))
      at += 1
    } else {
      high = Int(symbols[at]) - first_escape
      low = try digit_value(try symbols.get(at + 1))
      if not 0 <= high < 4 or low >= 64 { return none }
      bytes.push(u8(high * 64 + low))
      at += 2
    }
  }

  bytes.into_text()
}
