// The symbols that README.md gives each message, for claims to use. None of this is built.
//
// It shares no constant or helper with message.stet, so that a slip there can't change both.
import crc
import ./message { Detail, Message }

pub spec fn of_message(sent: Message) -> [u8] {
  match sent {
    :header(header) => sealed(
      body(129, header.plan, [header.block, header.trials_in_plan], texts_of(header.details))
    )
    :trial(trial) =>
      sealed(body(130, trial.plan, [trial.block, trial.number, Int(trial.marker)], trial.values))
  }
}

pub spec fn texts_of(details: [Detail]) -> [Text] {
  details.flat_map(detail => [detail.name, detail.value])
}

pub spec fn body(start: u8, plan: Int, numbers: [Int], texts: [Text]) -> [u8] {
  [start] + plan_id(plan) + of_numbers(numbers) + of_texts(texts)
}

pub spec fn sealed(symbols: [u8]) -> [u8] { symbols + checksum(symbols) + [131] }

// The last digit of the number in base 96.
pub spec fn digit(number: Int) -> u8 { u8(160 + number.floor_mod(96)) }

pub spec fn plan_id(id: Int) -> [u8] { [digit(id / 9216), digit(id / 96), digit(id)] }

pub spec fn checksum(symbols: [u8]) -> [u8] {
  sum = Int(crc.crc32_of(0, symbols))
  [digit(sum / 84_934_656), digit(sum / 884_736), digit(sum / 9216), digit(sum / 96), digit(sum)]
}

pub spec fn of_numbers(numbers: [Int]) -> [u8] { numbers.flat_map(number => of_number(number)) }

pub spec fn of_number(number: Int) -> [u8] { leading_digits(number / 48) + [digit(number % 48)] }

pub spec fn leading_digits(number: Int) -> [u8] {
  decreases number

  if number <= 0 { [] } else { leading_digits(number / 48) + [digit(48 + number % 48)] }
}

pub spec fn of_texts(texts: [Text]) -> [u8] { texts.flat_map(text => [132] + of_bytes(text.bytes)) }

pub spec fn of_bytes(bytes: [u8]) -> [u8] { bytes.flat_map(byte => of_byte(byte)) }

pub spec fn of_byte(byte: u8) -> [u8] {
  if 32 <= byte <= 127 { [128 + byte] } else { [133 + byte / 64, 160 + byte % 64] }
}
