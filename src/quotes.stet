// In samples and readings, a quoted cell has to close on the line where it opens. CSV would let it
// run on, so two ditto marks in a column of notes would swallow a row.

// Returns the text up to the end of the first line that leaves a quote open, or else all of it. The
// CSV reader then refuses that line, unless it finds fault with an earlier one.
pub fn cut_at_open_quote(text: Str) -> Str {
  var start = 0
  for line in text.split('\n') {
    // A quote inside a cell is doubled, so whole cells have an even number.
    if line.bytes.count(byte => byte == '"') % 2 == 1 { return text[..start + line.size] }
    start += line.size + 1
  }

  text
}
