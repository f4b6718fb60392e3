// A mistake in a file that the user gave.
pub data BadLine { line: Int, problem: Text }
