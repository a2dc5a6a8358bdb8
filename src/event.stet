// An event: one collision's window from every channel.
import ./detector { Part }
import ./signal { Source }
import ./triggers { Tick }
import ./windows { Span }

// The samples are in a block for each link, in the detector's order. A block has a row for each
// tick of the window, and a row has a sample for each channel.
pub data Event { collision: Tick, samples: List<u16> }

pub data Block { part: read Part, link: Size, source: Source, window: Span, samples: [u16] }

pub fn block_size(part: Part) -> Int { part.window_size() * part.channels }

pub fn sample_count(parts: [Part]) -> Int { parts.sum(part => part.links * block_size(part)) }

pub fn Event.each_block<E>(self, parts: [Part], visit: fn(Block) fails E) {
  require @samples.size == sample_count(parts)

  var start = 0, links_before = 0
  for part in parts {
    window = windows.window(part, @collision)
    for link in 0..part.links {
      source = Source { link: links_before + link, bits: part.bits }
      visit(Block {
        part,
        link,
        source,
        window,
        samples: @samples[start..start + block_size(part)],
      })

      start += block_size(part)
    }

    links_before += part.links
  }
}

// Whether every sample is the one that its channel measured in its tick of the window.
pub fn Event.is_exact(self, parts: [Part]) -> Bool {
  if @samples.size != sample_count(parts) { return false }
  var all_match = true
  @each_block(parts, block => {
    if not block.source.matches(block.window.start, block.part.channels, block.samples) {
      all_match = false
    }
  })

  all_match
}

// The rest of this file says what an event has to hold, without any rings, links or inboxes.

// Whether it has what every channel measured in the collision's window, and nothing else.
pub spec fn Event.has_exact_window(self, parts: [Part]) -> Bool {
  @samples == exact_blocks(part_of_each_link(parts), @collision)
}

pub spec fn part_of_each_link(parts: [Part]) -> [Part] {
  last = parts.last() else return []
  part_of_each_link(parts[..parts.size - 1]) + range_list(0, last.links).map(_ => last)
}

// The block of each link, in the order of their numbers.
pub spec fn exact_blocks(links: [Part], collision: Int) -> [u16] {
  part = links.last() else return []
  number = links.size - 1
  exact_blocks(links[..number], collision) + exact_block(part, source_of(part, number), collision)
}

// A proof's lists can be longer than any that code has, so the number has to be limited.
pub spec fn source_of(part: Part, number: Int) -> Source {
  Source { link: min(max(number, 0), 1 << 56), bits: part.bits }
}

// What a link's channels measured in a collision's window.
pub spec fn exact_block(part: Part, source: Source, collision: Int) -> [u16] {
  claim result.size == (part.before + 1 + part.after) * part.channels

  source.rows(collision - part.before, collision + part.after + 1, part.channels)
}
