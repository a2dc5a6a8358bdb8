// What a link delivers for each tick, which is a row of cells.
//
// A row has a value for each channel. In a suppressed part, those are followed by a flag for each
// channel, since a hit can have any value. A hit's flag is 1, and an empty sample has 0 for both.
import ./detector { Part }
import ./signal { Source }

// A part's link, with what its channels measure.
pub data Feed { part: read Part, link: Size, source: Source }

pub type RowSize = Int where 1 <= it <= 2 * detector.max_channels

pub fn row_size(part: Part) -> RowSize {
  if part.is_suppressed() { 2 * part.channels } else { part.channels }
}

// Returns a channel's sample from a row, or none if it's empty.
pub fn sample_in(part: Part, row: [u16], channel: Size) -> u16? {
  require row.size == row_size(part), channel < part.channels

  if part.is_suppressed() and row[part.channels + channel] == 0 { none } else { row[channel] }
}

// Whether these are the rows of consecutive ticks.
pub fn Feed.matches(self, first_tick: Int, rows: [u16]) -> Bool {
  require @link < @part.links, rows.size % row_size(@part) == 0
  claim result == (rows == @rows(first_tick, first_tick + rows.size / row_size(@part)))

  hits = @part.link_hits.get(@link) else {
    proof plain_rows_are_measured(self, first_tick, first_tick + rows.size / row_size(@part))
    return @source.matches(first_tick, @part.channels, rows)
  }

  size = row_size(@part)
  var measured = List.filled(@part.channels, u16(0)), expected = List.filled(size, u16(0))
  var all_match = true
  for index in 0..rows.size / size {
    invariant all_match == (rows[..index * size] == @rows(first_tick, first_tick + index))

    @source.fill(first_tick + index, @part.channels, edit measured)
    hits.suppress(first_tick + index, measured, edit expected)
    if rows[index * size..(index + 1) * size] != expected { all_match = false }
  }

  all_match
}

pub spec fn Feed.row(self, tick: Int) -> [u16] {
  claim if @link < @part.links { result.size == row_size(@part) }

  measured = @source.row(tick, @part.channels)
  if @part.link_hits.get(@link) is some(hits) { hits.suppressed(tick, measured) } else { measured }
}

// The rows of the ticks from start up to end, oldest first.
pub spec fn Feed.rows(self, start: Int, end: Int) -> [u16] {
  decreases end - start
  claim if start <= end and @link < @part.links { result.size == (end - start) * row_size(@part) }

  if end <= start { [] } else { @rows(start, end - 1) + @row(end - 1) }
}

proof fn plain_rows_are_measured(feed: Feed, start: Int, end: Int) {
  require not feed.part.is_suppressed()
  decreases end - start
  claim feed.rows(start, end) == feed.source.rows(start, end, feed.part.channels)

  if start < end { plain_rows_are_measured(feed, start, end - 1) }
}
