import ./helpers { problem, suppressed }

const parts = [
  Part { name: "pix-1", links: 3, channels: 2, bits: 8, rate: 9, before: 0, after: 0 },
  Part { name: "cal", links: 1, channels: 1, bits: 8, rate: 9, before: 0, after: 0 },
]

test "a later line overrides an earlier one, and other parts are left alone" {
  text = "\u{feff}pix-1/0 9 # a comment\r\n\npix-1 1.5\rpix-1/1-2\t4\npix-1/2/1-1 100\n"
  pix = suppressed(parts[0], [[15_000, 15_000], [40_000, 40_000], [40_000, 1_000_000]], seed: 7)
  expect parse(text, parts, 7) == [pix, parts[1]]
}

test parse_percentage {
  "0"                    => 0
  "0.0001"               => 1
  "02.5"                 => 25_000
  "99.9999"              => 999_999
  "100.0000"             => 1_000_000
  "100.0001"             => none
  "1.00000"              => none
  "-0"                   => none
  "+1"                   => none
  "1."                   => none
  ".5"                   => none
  "1.2.3"                => none
  "1e1"                  => none
  "5%"                   => none
  "99999999999999999999" => none
}

fn parse_levels(text: Str) -> List<Part> { parse(text, parts, seed: 7) }

test "a mistake is reported with its line" {
  expect problem(parse_levels, "\n{each("cal", "cal 1 2")}") == "2: expected: channels percentage"
  expect problem(parse_levels, "cal 1\npix 1") == "2: there's no part called pix"
  expect problem(parse_levels, "{each("cal/", "/0", "cal//0", "cal/0/0/0")} 1")
    == "1: channels are part, part/links or part/links/channels"
  expect problem(parse_levels, "pix-1/{each("x", "-1", "1-", "0-1-2", "+1", "0,1")} 1")
    == "1: links are a number or a range, such as 3 or 8-9"
  expect problem(parse_levels, "pix-1/0/x 1")
    == "1: channels are a number or a range, such as 3 or 8-9"
  expect problem(parse_levels, "pix-1/2-1 1") == "1: the range 2-1 runs backward"
  expect problem(parse_levels, "pix-1/1-3 1") == "1: pix-1 has no link 3, since its last is 2"
  expect problem(parse_levels, "pix-1/2/2 1") == "1: pix-1 has no channel 2, since its last is 1"
  expect problem(parse_levels, "cal 101")
    == "1: a percentage is from 0 to 100, with up to four decimals"
}

test "a file needs a line, and has to cover each part that it names" {
  expect problem(parse_levels, each("", "# nothing\n")) == "0: it has no lines"
  expect problem(parse_levels, "pix-1/2/0 1\npix-1/0 1\npix-1/1/0 0")
    == "0: no line covers pix-1/1/1"
  expect problem(parse_levels, "pix-1/0-2/0 1\npix-1/0-2/1 0") == "none"
}

test "the first channel that's left out is the first in the detector" {
  expect parse(
    "b/0 1\na/0 1",
    [Part { ..parts[0], name: "a" }, Part { ..parts[0], name: "b" }],
    7,
  ) fails input.Invalid { line_number: none, reason: "no line covers a/1/0" }
}

test "a damaged file is read or refused, and never panics" (position: u16, byte: u8) {
  var bytes = copy "pix-1 1.5\npix-1/0-1 4\npix-1/2/0-1 100 # noisy\ncal/0/0 0.0001\n".bytes
  bytes[Int(position) % bytes.size] = byte
  _ = problem(parse_levels, bytes.utf8_lossy())
}
