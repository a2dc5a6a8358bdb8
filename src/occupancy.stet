// Reads the occupancy file, which says what share of each channel's samples are hits.
import ./detector { Part }
import ./hits { Hits, Occupancy }
import ./input { Row }

// The occupancies of a part's channels, link after link. One is none until a line covers it.
type Levels = List<Occupancy?>

// Returns the detector with each part that the file names suppressed.
pub fn parse(text: Str, parts: [Part], seed: Int) -> List<Part> {
  var indexes = Map<Text, Size>()
  for index, part in parts { indexes[part.name] = index }
  var named = Map<Size, Levels>()
  input.each_row(text, row => {
    [target, percentage] = row.words else fail row.invalid("expected: channels percentage")
    pieces = target.split('/').list()
    if pieces.size > 3 or pieces.any(piece => piece.is_empty()) {
      fail row.invalid("channels are part, part/links or part/links/channels")
    }

    index = indexes.get(pieces[0]) else fail row.invalid("there's no part called {pieces[0]}")
    part = parts[index]
    links = parse_range(row, part, "link", pieces.get(1), part.links)
    channels = parse_range(row, part, "channel", pieces.get(2), part.channels)
    level = parse_percentage(percentage)
      else fail row.invalid("a percentage is from 0 to 100, with up to four decimals")
    edit levels = named.get_or_insert_by(index, () => List.filled(part.links * part.channels, none))
    for link in links.low..=links.high {
      first = link * part.channels
      levels[first + channels.low..first + channels.high + 1].fill(level)
    }
  })

  if named.is_empty() {
    fail input.Invalid { line_number: none, reason: "it has no lines" }
  }

  var suppressed = List<Part>()
  for index, part in parts {
    suppressed.push(
      if named.get(index) is some(levels) { suppress(part, levels, seed) } else { part }
    )
  }

  suppressed
}

data Range { low: Size, high: Size }

// Reads a number or low-high, of the `count` links or channels that there are. None means them all.
fn parse_range(row: Row, part: Part, noun: Str, piece: Str?, count: detector.Count) -> Range {
  text = piece else return Range { low: 0, high: count - 1 }
  (first, last) = text.cut('-')
  (some(low), some(high)) = (first.parse_digits(10), (last else first).parse_digits(10))
    else fail row.invalid("{noun}s are a number or a range, such as 3 or 8-9")
  if low > high { fail row.invalid("the range {text} runs backward") }
  if high >= count {
    fail row.invalid("{part.name} has no {noun} {high}, since its last is {count - 1}")
  }

  Range { low, high }
}

fn parse_percentage(word: Str) -> Occupancy? {
  (whole, after_point) = word.cut('.')
  decimals = after_point else "0"
  if whole.is_empty() or not (1 <= decimals.size <= 4) { return none }
  Occupancy.of(try "{whole}{decimals.pad_end(4, '0')}".parse_digits(10))
}

fn suppress(part: Part, levels: Levels, seed: Int) -> Part {
  var links = List<Hits>()
  for link in 0..part.links {
    var occupancies = List<Occupancy>()
    for channel in 0..part.channels {
      occupancies.push(levels[link * part.channels + channel] else fail input.Invalid {
        line_number: none,
        reason: "no line covers {part.channel_name(link, channel)}",
      })
    }

    links.push(Hits.new(seed, part.name, link, occupancies))
  }

  // allow(slow-guard): checking the hits loops over the links, once for each part.
  Part { ..part, link_hits: links }
}
