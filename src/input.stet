// What the detector, trigger and occupancy files have in common. Each line is a row of words, and
// a # starts a comment.

pub data Invalid { line_number: Int?, reason: Text }

pub data Row { line_number: Int, words: List<Str> }

// Calls visit with each line that has any words. A line ends in LF, CR LF or a bare CR.
pub fn each_row<E>(text: Str, visit: fn(Row) fails E) {
  var line_number = 0
  for up_to_lf in text.trim_prefix("\u{feff}").split('\n') {
    for line in up_to_lf.trim_suffix("\r").split('\r') {
      line_number += 1
      (content, _) = line.cut('#')
      words = content.words().list()
      if not words.is_empty() { visit(Row { line_number, words }) }
    }
  }
}

pub fn Row.invalid(self, reason: Str) -> Invalid { Invalid { line_number: @line_number, reason } }

// Reads the word in this column, which error messages call `name`.
pub fn Row.number(self, column: Size, name: Str, low: Int, high: Int) -> Int {
  require column < @words.size
  claim if succeeds { low <= result <= high }

  if @words[column].to_int() is some(number) and low <= number <= high { return number }
  fail @invalid("{name} must be a whole number from {low.with_commas()} to {high.with_commas()}")
}
