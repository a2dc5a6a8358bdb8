// An event: one collision's window from every channel.
import ./detector { Part }
import ./signal { Source }
import ./triggers { Tick }
import ./windows { Span }

// The samples are in a block for each link, in the detector's order. A block has a row for each
// tick of the window, and a row has a sample for each channel.
pub data Event { collision: Tick, samples: List<u16> }

pub data Block { part: read Part, link: Size, source: Source, window: Span, samples: [u16] }

pub fn block_size(part: Part) -> Int { part.window_size() * part.channels }

pub fn sample_count(parts: [Part]) -> Int { parts.sum(part => part.links * block_size(part)) }

pub fn Event.each_block<E>(self, parts: [Part], visit: fn(Block) fails E) {
  require @samples.size == sample_count(parts)

  var start = 0, links_before = 0
  spec links = part_of_each_link(parts)
  for index, part in parts {
    invariant links_before == part_of_each_link(parts[..index]).size and links_before <= links.size
    invariant start == exact_blocks(links[..links_before], @collision).size

    proof links_are_in_order(parts, index)
    window = windows.window(part, @collision)
    for link in 0..part.links {
      invariant start == exact_blocks(links[..links_before + link], @collision).size

      source = Source { link: links_before + link, bits: part.bits }
      visit(Block {
        part,
        link,
        source,
        window,
        samples: @samples[start..start + block_size(part)],
      })

      start += block_size(part)
    }

    links_before += part.links
  }
}

// Whether every sample is the one that its channel measured in its tick of the window.
pub fn Event.is_exact(self, parts: [Part]) -> Bool {
  claim result == @has_exact_window(parts)

  proof size_is_counted(parts, @collision)
  if @samples.size != sample_count(parts) { return false }
  var all_match = true
  spec links = part_of_each_link(parts)
  spec var done = 0
  @each_block(parts, block => {
    invariant all_match == exact_blocks(links[..done], @collision).is_prefix_of(@samples)

    spec done += 1
    if not block.source.matches(block.window.start, block.part.channels, block.samples) {
      all_match = false
    }
  })

  all_match
}

// The rest of this file says what an event has to hold, without any rings, links or inboxes.

// Whether it has what every channel measured in the collision's window, and nothing else.
pub spec fn Event.has_exact_window(self, parts: [Part]) -> Bool {
  @samples == exact_blocks(part_of_each_link(parts), @collision)
}

pub spec fn part_of_each_link(parts: [Part]) -> [Part] {
  last = parts.last() else return []
  part_of_each_link(parts[..parts.size - 1]) + range_list(0, last.links).map(_ => last)
}

// The block of each link, in the order of their numbers.
pub spec fn exact_blocks(links: [Part], collision: Int) -> [u16] {
  part = links.last() else return []
  number = links.size - 1
  exact_blocks(links[..number], collision) + exact_block(part, source_of(part, number), collision)
}

// A proof's lists can be longer than any that code has, so the number has to be limited.
pub spec fn source_of(part: Part, number: Int) -> Source {
  Source { link: min(max(number, 0), 1 << 56), bits: part.bits }
}

// What a link's channels measured in a collision's window.
pub spec fn exact_block(part: Part, source: Source, collision: Int) -> [u16] {
  claim result.size == (part.before + 1 + part.after) * part.channels

  source.rows(collision - part.before, collision + part.after + 1, part.channels)
}

// A part's links come straight after those of the parts before it.
proof fn links_are_in_order(parts: [Part], index: Int) {
  require 0 <= index < parts.size

  spec first = part_of_each_link(parts[..index]).size
  spec links = part_of_each_link(parts)

  decreases parts.size

  claim part_of_each_link(parts[..index + 1]).size == first + parts[index].links
  claim first + parts[index].links <= links.size
  claim every number in first..first + parts[index].links { links[number] == parts[index] }

  if index < parts.size - 1 { links_are_in_order(parts[..parts.size - 1], index) }
}

proof fn size_is_counted(parts: [Part], collision: Int) {
  claim exact_blocks(part_of_each_link(parts), collision).size
    == parts.sum(part => part.links * ((part.before + 1 + part.after) * part.channels))

  last = parts.last() else return
  rest = parts[..parts.size - 1]
  size_is_counted(rest, collision)
  links_add_to_size(part_of_each_link(rest), last, last.links, collision)
}

proof fn links_add_to_size(links: [Part], part: Part, count: Int, collision: Int) {
  require count >= 0
  decreases count
  claim exact_blocks(links + range_list(0, count).map(_ => part), collision).size
    == exact_blocks(links, collision).size
      + count * ((part.before + 1 + part.after) * part.channels)

  if count > 0 { links_add_to_size(links, part, count - 1, collision) }
}
