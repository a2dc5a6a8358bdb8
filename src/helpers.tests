// Helpers that the tests of several modules share.
import ./detector { Part }
import ./hits { Hits, Occupancy }
import ./input

// Returns the line and the reason that a file is refused for, or "none". The whole file is line 0.
pub fn problem<T: Owned>(parse: fn(Str) -> T fails input.Invalid, text: Str) -> Text {
  _ = parse(text) catch e { return "{e.line_number else 0}: {e.reason}" }
  "none"
}

// Gives a part these suppressed links, each of which lists the occupancies of its channels.
pub fn suppressed(part: Part, links: [List<Occupancy>], seed: Int = 1) -> Part {
  link_hits = List.filled_by(links.size, link => Hits.new(seed, part.name, link, links[link]))
  Part { ..part, links: links.size, channels: links[0].size, link_hits }
}
