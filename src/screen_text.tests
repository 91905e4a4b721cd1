// Reads the text of a screen, for other tests.

// Returns the words, without the spaces and line breaks that lay them out.
pub fn without_layout(text: Str) -> Text { text.words().list().join(" ") }

// Returns what a line has from column `start` up to `end`, without any spaces after it.
pub fn columns(line: Str, start: Size, end: Size) -> Text {
  line.pad_end(end).char_list()[start..end].map(char => "{char}").join("").trim_end()
}
