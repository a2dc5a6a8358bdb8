// An event: one collision's window from every channel.
import ./detector { Part }
import ./feed { Feed, row_size }
import ./signal { Source }
import ./triggers { Tick }
import ./windows { Span }

// The cells are in a block for each link, in the detector's order. A block has a row for each
// tick of the window, as feed.stet describes.
pub data Event { collision: Tick, cells: List<u16> }

pub data Block { feed: Feed, window: Span, cells: [u16] }

pub fn block_size(part: Part) -> Int { part.window_size() * row_size(part) }

pub fn cell_count(parts: [Part]) -> Int { parts.sum(part => part.links * block_size(part)) }

// Empty samples count too.
pub fn sample_count(parts: [Part]) -> Int {
  parts.sum(part => part.links * part.channels * part.window_size())
}

pub fn Event.each_block<E>(self, parts: [Part], visit: fn(Block) fails E) {
  require @cells.size == cell_count(parts)

  var start = 0, links_before = 0
  spec links = every_link(parts)
  for index, part in parts {
    invariant links_before == every_link(parts[..index]).size and links_before <= links.size
    invariant start == exact_blocks(links[..links_before], @collision).size

    proof links_are_in_order(parts, index)
    window = windows.window(part, @collision)
    for link in 0..part.links {
      invariant start == exact_blocks(links[..links_before + link], @collision).size

      source = Source { link: links_before + link, bits: part.bits }
      cells = @cells[start..start + block_size(part)]
      visit(Block { feed: Feed { part, link, source }, window, cells })
      start += block_size(part)
    }

    links_before += part.links
  }
}

// Whether every sample is the one that its channel measured in its tick of the window, or is empty
// and should be.
pub fn Event.is_exact(self, parts: [Part]) -> Bool {
  claim result == @has_exact_window(parts)

  proof size_is_counted(parts, @collision)
  if @cells.size != cell_count(parts) { return false }
  var all_match = true
  spec links = every_link(parts)
  spec var done = 0
  @each_block(parts, block => {
    invariant all_match == exact_blocks(links[..done], @collision).is_prefix_of(@cells)

    spec done += 1
    if not block.feed.matches(block.window.start, block.cells) { all_match = false }
  })

  all_match
}

// The rest of this file says what an event has to hold, without any rings, links or inboxes.

// Whether it has what every channel measured in the collision's window, and nothing else. Of a
// suppressed channel, that's just the hits.
pub spec fn Event.has_exact_window(self, parts: [Part]) -> Bool {
  @cells == exact_blocks(every_link(parts), @collision)
}

pub spec data PartLink { part: Part, link: Size }

pub spec fn every_link(parts: [Part]) -> [PartLink] {
  last = parts.last() else return []
  every_link(parts[..parts.size - 1]) + first_links(last, last.links)
}

pub spec fn first_links(part: Part, count: Size) -> [PartLink] {
  range_list(0, count).map(link => PartLink { part, link })
}

// The block of each link, in the order of their numbers.
pub spec fn exact_blocks(links: [PartLink], collision: Int) -> [u16] {
  last = links.last() else return []
  number = links.size - 1
  exact_blocks(links[..number], collision) + exact_block(feed_of(last, number), collision)
}

// A proof's lists can be longer than any that code has, so the number has to be limited.
pub spec fn feed_of(which: PartLink, number: Int) -> Feed {
  source = Source { link: min(max(number, 0), 1 << 56), bits: which.part.bits }
  Feed { part: which.part, link: which.link, source }
}

// A link's rows of a collision's window.
pub spec fn exact_block(own: Feed, collision: Int) -> [u16] {
  claim if own.link < own.part.links {
    result.size == (own.part.before + 1 + own.part.after) * row_size(own.part)
  }

  own.rows(collision - own.part.before, collision + own.part.after + 1)
}

// A part's links come straight after those of the parts before it.
proof fn links_are_in_order(parts: [Part], index: Int) {
  require 0 <= index < parts.size

  spec first = every_link(parts[..index]).size
  spec links = every_link(parts)

  decreases parts.size

  claim every_link(parts[..index + 1]).size == first + parts[index].links
  claim first + parts[index].links <= links.size
  claim every number in first..first + parts[index].links {
    links[number].part == parts[index] and links[number].link == number - first
  }

  if index < parts.size - 1 { links_are_in_order(parts[..parts.size - 1], index) }
}

proof fn size_is_counted(parts: [Part], collision: Int) {
  claim exact_blocks(every_link(parts), collision).size
    == parts.sum(part => part.links * ((part.before + 1 + part.after) * row_size(part)))

  last = parts.last() else return
  rest = parts[..parts.size - 1]
  size_is_counted(rest, collision)
  links_add_to_size(every_link(rest), last, last.links, collision)
}

proof fn links_add_to_size(links: [PartLink], part: Part, count: Size, collision: Int) {
  require count <= part.links
  decreases count
  claim exact_blocks(links + first_links(part, count), collision).size
    == exact_blocks(links, collision).size
      + count * ((part.before + 1 + part.after) * row_size(part))

  if count > 0 { links_add_to_size(links, part, count - 1, collision) }
}
