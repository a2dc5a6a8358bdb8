table Ending | text: Str {
  lf         | "\n"
  cr_lf      | "\r\n"
  cr         | "\r"
}

data Line { numbers: List<u8>, has_comment: Bool, ending: Ending }

test "every row is read with its line's number, whatever the comments and line endings" (
  lines: List<Line>,
  is_last_ended: Bool,
) {
  var text = "", written = List<(Int, Text)>()
  for index, line in lines {
    words = line.numbers.map(number => "{number}").join(" ")
    if not words.is_empty() { written.push((index + 1, words)) }

    // The indent keeps one line's CR and a blank line's LF from making a single ending.
    text.add(" {words}")
    if line.has_comment { text.add("# 1 2 # 3") }
    if is_last_ended or index + 1 < lines.size { text.add(line.ending.text) }
  }

  var found = List<(Int, Text)>()
  each_row(text, row => found.push((row.line_number, row.words.join(" "))))
  expect found == written
}
