// Breaks prose into lines for the terminal.
import unicode/wrapping

const width = 76
const indent = "    "

// An empty text takes no lines.
pub fn paragraph(text: Str) -> List<Text> {
  if text.is_empty() { [] } else { wrap(text, width) }
}

pub fn caption(text: Str) -> List<Text> {
  wrap("\"{text}\"", width - indent.size).map(line => "{indent}{line}")
}

fn wrap(text: Str, columns: Int) -> List<Text> {
  wrapping.at_spaces(text, F64(columns), word => F64(word.char_count()))
}
