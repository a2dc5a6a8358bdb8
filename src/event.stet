// An event: one collision's window from every channel.
import ./detector { Part }
import ./signal { Source }
import ./triggers { Tick }
import ./windows { Span }

// The samples are in a block for each link, in the detector's order. A block has a row for each
// tick of the window, and a row has a sample for each channel.
pub data Event { collision: Tick, samples: List<u16> }

pub data Block { part: read Part, link: Size, source: Source, window: Span, samples: [u16] }

pub fn block_size(part: Part) -> Int { part.window_size() * part.channels }

pub fn sample_count(parts: [Part]) -> Int { parts.sum(part => part.links * block_size(part)) }

pub fn Event.each_block<E>(self, parts: [Part], visit: fn(Block) fails E) {
  require @samples.size == sample_count(parts)

  var start = 0, links_before = 0
  for part in parts {
    window = windows.window(part, @collision)
    for link in 0..part.links {
      source = Source { link: links_before + link, bits: part.bits }
      visit(Block {
        part,
        link,
        source,
        window,
        samples: @samples[start..start + block_size(part)],
      })

      start += block_size(part)
    }

    links_before += part.links
  }
}

// Whether every sample is the one that its channel measured in its tick of the window.
pub fn Event.is_exact(self, parts: [Part]) -> Bool {
  if @samples.size != sample_count(parts) { return false }
  var all_match = true
  @each_block(parts, block => {
    if not block.source.matches(block.window.start, block.part.channels, block.samples) {
      all_match = false
    }
  })

  all_match
}

// What a link's channels measured in a collision's window.
pub spec fn exact_block(part: Part, source: Source, collision: Int) -> [u16] {
  claim result.size == (part.before + 1 + part.after) * part.channels

  source.rows(collision - part.before, collision + part.after + 1, part.channels)
}
