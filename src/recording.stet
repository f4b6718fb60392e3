// Reads a recording that has one sample on each line of text.
import ./bad_line { BadLine }

// Samples a second. At the top of this range, the latest time's position still fits in an Int.
pub type Rate = Int where 1 <= it <= 1_000_000_000

pub type Parser { line: Int = 0, first_blank_line: Int? = none }

pub fn Parser.new() -> Parser { Parser {} }

// Returns none for a blank line. Those are only allowed at the end, because skipping one elsewhere
// might shift every later position.
pub fn Parser.read(edit self, text: [u8]) -> u8? {
  @line += 1
  number = text.trim()
  if number.is_empty() {
    @first_blank_line = @first_blank_line else @line
    return none
  }

  if @first_blank_line is some(line) { fail BadLine { line, problem: "a sample is missing" } }
  sample = read_sample(number)
    else fail BadLine { line: @line, problem: "a sample has to be a whole number from 0 to 255" }
  sample
}

// Analysis programs often export every channel as floats, as in 5.0 or 5.000e+00.
fn read_sample(text: [u8]) -> u8? {
  if text.to_int() is some(whole) { return u8.of(whole) }
  float = try text.to_float()
  if float != float.floor() { return none }
  u8.of(try float.to_int())
}
