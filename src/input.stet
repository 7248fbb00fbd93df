// How the readers of input files say what's wrong.

pub data Invalid { message: Text }

pub fn Invalid.new(message: Str) -> Invalid { Invalid { message } }

pub fn at_line(line: Int, problem: Str) -> Invalid { Invalid("line {line}: {problem}") }

// Shows only the start of a long word, since a file of the wrong kind may be one huge word.
pub fn quote(word: [u8]) -> Text {
  start = word.first_items(40).utf8_lossy()
  if word.size > 40 { "\"{start}...\"" } else { "\"{start}\"" }
}
