// The layout of a detector: its parts, their channels, and the links that those share.
import ./hits { Hits }
import ./input

// These limits are far beyond any real readout. They keep the arithmetic within 64 bits.
pub const max_channels = 1_000_000
const max_rate = 1_000_000_000
pub const max_ticks = 100_000_000

pub type Count = Int where 1 <= it <= max_channels
pub type SampleBits = Int where 1 <= it <= 16
pub type Rate = Int where 1 <= it <= max_rate
pub type Ticks = Int where 0 <= it <= max_ticks

// A group of links that are built alike, with the channels on them.
pub data Part {
  name: Text,
  links: Count,
  channels: Count,  // on each link
  bits: SampleBits,
  rate: Rate,                  // the bits that each link sends in a tick
  before: Ticks,               // the samples that a window has before its collision
  after: Ticks,                // and after it
  link_hits: List<Hits> = [],  // for each link, if the part is suppressed
}
  where link_hits.is_empty()
    or (link_hits.size == links and every link in link_hits { link.channels() == channels })

// Whether its links send only their hits.
pub fn Part.is_suppressed(self) -> Bool { not @link_hits.is_empty() }

// How many of its links are suppressed, which is all of them or none.
pub fn Part.suppressed_links(self) -> Size { @link_hits.size }

// A channel's name, which is also its ring's. Links and channels are numbered from 0.
pub fn Part.channel_name(self, link: Int, channel: Int) -> Text { "{@name}/{link}/{channel}" }

pub fn Part.window_size(self) -> Int { @before + 1 + @after }

// The bits that one tick's samples take on a link, unless the part is suppressed.
pub fn Part.row_bits(self) -> Int { @channels * @bits }

// The fewest bits that can number a link's channels.
pub fn Part.address_bits(self) -> Int {
  claim 0 <= result <= 20 and @channels <= 1 << result
  claim result == 0 or @channels > 1 << (result - 1)

  (@channels - 1).bit_width()
}

// The bits that a sample takes on a link, if it's sent.
pub fn Part.sample_bits(self) -> Int {
  if @is_suppressed() { @bits + @address_bits() } else { @bits }
}

// Counts the samples that a link sends of the ticks from start up to end.
pub fn Part.count_sent(self, link: Size, start: Int, end: Int) -> Int {
  require link < @links, start <= end
  claim result == @sent_in_rows(link, start, end)

  if not @is_suppressed() { return (end - start) * @channels }
  var total = 0
  for tick in start..end { total += @link_hits[link].count(tick) }
  total
}

pub fn channel_count(parts: [Part]) -> Int { parts.sum(part => part.links * part.channels) }

pub fn link_count(parts: [Part]) -> Int { parts.sum(part => part.links) }

// The ticks from a collision until every part has stored its window. No decision can come sooner.
pub fn min_delay(parts: [Part]) -> Ticks {
  claim every part in parts { part.after <= result }
  claim any part in parts { part.after == result }

  parts.map(part => part.after).max() else panic("a detector has at least one part")
}

const example_file: Str = embed "../examples/detector.txt"

pub fn example() -> List<Part> {
  parse(example_file) catch _ { panic("the example is invalid") }
}

pub fn parse(text: Str) -> List<Part> {
  var parts = List<Part>(), names = Set<Text>(), channels = 0
  input.each_row(text, row => {
    part = parse_part(row)
    if names.has(part.name) {
      fail row.invalid("there's already a part called {part.name}")
    }

    channels += part.links * part.channels
    if channels > max_channels {
      fail row.invalid("the detector has more than {max_channels.with_commas()} channels")
    }

    names.add(part.name)
    parts.push(part)
  })

  if parts.is_empty() {
    fail input.Invalid { line_number: none, reason: "it has no parts" }
  }

  parts
}

fn parse_part(row: input.Row) -> Part {
  [name, _, _, _, _, _, _] =
    row.words else fail row.invalid("expected: name links channels bits rate before after")
  if not is_name(name) {
    fail row.invalid("a name starts with a letter, and has only letters, digits, - and _")
  }

  Part {
    name,
    links: row.number(1, "links", 1, max_channels),
    channels: row.number(2, "channels", 1, max_channels),
    bits: row.number(3, "bits", 1, 16),
    rate: row.number(4, "rate", 1, max_rate),
    before: row.number(5, "before", 0, max_ticks),
    after: row.number(6, "after", 0, max_ticks),
  }
}

// A name is printed as it is, in CSV cells and on terminals.
fn is_name(word: Str) -> Bool {
  word.get(0) is some(first)
    and first.is_letter()
    and word.bytes.all(c => c.is_letter() or c.is_digit() or c is '-' | '_')
}

// The rest of this file says what a link sends, for the claims about its time.

// The samples that it sends of one tick's lowest channels.
pub spec fn Part.sent_in_row(self, link: Int, tick: Int, channels: Int) -> Int {
  if @link_hits.get(link) is some(own) { own.in_row(tick, channels) } else { channels }
}

// The samples that it sends of the ticks from start up to end.
pub spec fn Part.sent_in_rows(self, link: Int, start: Int, end: Int) -> Int {
  if @link_hits.get(link) is some(own) {
    own.in_rows(start, end)
  } else {
    (end - start) * @channels
  }
}

pub spec fn Part.bits_in_rows(self, link: Int, start: Int, end: Int) -> Int {
  @sent_in_rows(link, start, end) * @sample_bits()
}

// Each link of a suppressed part has its own queue. Another part's links all send the same bits at
// the same times, so link 0's queue stands for them all.
pub spec fn Part.queue_count(self) -> Count {
  if @is_suppressed() { @links } else { 1 }
}

pub spec fn Part.queue_of(self, link: Int) -> Int {
  if @is_suppressed() { link } else { 0 }
}

// What a link sends adds up a row at a time.
pub proof fn row_is_added(part: Part, link: Int, start: Int, tick: Int) {
  require start <= tick
  claim part.sent_in_rows(link, start, tick + 1)
    == part.sent_in_rows(link, start, tick) + part.sent_in_rows(link, tick, tick + 1)
  claim part.bits_in_rows(link, start, tick + 1)
    == part.bits_in_rows(link, start, tick) + part.bits_in_rows(link, tick, tick + 1)
}
