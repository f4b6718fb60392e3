import csv

// A mistake in a file that the user gave.
pub data BadLine { line: Int, problem: Text }

pub fn of_csv(e: csv.ParseError) -> BadLine {
  BadLine { line: e.line, problem: "{e.kind.message()}" }
}
