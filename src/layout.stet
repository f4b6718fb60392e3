// The symbols that README.md gives each message, for claims to use. None of this is built.
//
// It shares no constant or helper with message.stet, so that a slip there can't change both.
import crc
import ./message { Message }
import ./wire { Symbol }

pub spec fn of_message(sent: Message) -> [Symbol] {
  opaque

  claim result.size > 0 and result[0] == if sent is :header(_) { 129 } else { 130 }

  start: Symbol = if sent is :header(_) { 129 } else { 130 }
  sealed(body(start, plan_of(sent), numbers_of(sent), texts_of(sent)))
}

pub spec fn plan_of(sent: Message) -> Int {
  match sent {
    :header(header) => header.plan
    :trial(trial) => trial.plan
  }
}

pub spec fn numbers_of(sent: Message) -> [Int] {
  match sent {
    :header(header) => [header.block, header.trials_in_plan]
    :trial(trial) if trial.quiet_ms == 0 => [trial.block, trial.number, Int(trial.marker)]
    :trial(trial) => [trial.block, trial.number, Int(trial.marker), trial.quiet_ms]
  }
}

pub spec fn texts_of(sent: Message) -> [Text] {
  match sent {
    :header(header) => header.details.flat_map(detail => [detail.name, detail.value])
    :trial(trial) => trial.values
  }
}

pub spec fn body(start: Symbol, plan: Int, numbers: [Int], texts: [Text]) -> [Symbol] {
  [start] + plan_id(plan) + of_numbers(numbers) + of_texts(texts)
}

pub spec fn sealed(symbols: [Symbol]) -> [Symbol] { symbols + checksum(symbols) + [131] }

// Whether these are long enough for a message, and end with their own checksum and the end symbol.
pub spec fn is_sealed(symbols: [Symbol]) -> Bool {
  symbols.size >= 10 and symbols == sealed(symbols[..symbols.size - 6])
}

// The last digit of the number in base 96.
pub spec fn digit(number: Int) -> Symbol { Symbol(160 + number.floor_mod(96)) }

pub spec fn plan_id(id: Int) -> [Symbol] { [digit(id / 9216), digit(id / 96), digit(id)] }

pub spec fn checksum(symbols: [Symbol]) -> [Symbol] {
  sum = Int(crc.crc32_of(0, symbols.map(symbol => u8(symbol))))
  [digit(sum / 84_934_656), digit(sum / 884_736), digit(sum / 9216), digit(sum / 96), digit(sum)]
}

pub spec fn of_numbers(numbers: [Int]) -> [Symbol] {
  claim every symbol in result { symbol >= 160 }

  numbers.flat_map(number => of_number(number))
}

pub spec fn of_number(number: Int) -> [Symbol] {
  leading_digits(number / 48) + [digit(number % 48)]
}

pub spec fn leading_digits(number: Int) -> [Symbol] {
  decreases number
  claim every symbol in result { symbol >= 160 }

  if number <= 0 { [] } else { leading_digits(number / 48) + [digit(48 + number % 48)] }
}

pub spec fn of_texts(texts: [Text]) -> [Symbol] {
  texts.flat_map(text => [Symbol(132)] + of_bytes(text.bytes))
}

pub spec fn of_bytes(bytes: [u8]) -> [Symbol] {
  claim every symbol in result { symbol >= 133 }

  bytes.flat_map(byte => of_byte(byte))
}

pub spec fn of_byte(byte: u8) -> [Symbol] {
  if 32 <= byte <= 127 { [Symbol(128 + byte)] } else { [Symbol(133 + byte / 64), digit(byte % 64)] }
}
