// Something about an input that stops a map from being made, in words for the person who wrote it.

pub data Problem { message: Text }

pub fn Problem.on_line(line: Int, message: Str) -> Problem {
  Problem { message: "line {line}: {message}" }
}

pub fn Problem.in_column(column: Str, line: Int, message: Str) -> Problem {
  Problem { message: "{column}: {message}, on line {line}" }
}
