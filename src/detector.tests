import ./helpers { problem }

test "a line describes a part, and comments and blank lines are skipped" {
  expect parse("\u{feff}# a comment\r\n\r\n calo-1 2 64\t12 96 3 4 # another\r\n")
    == [Part { name: "calo-1", links: 2, channels: 64, bits: 12, rate: 96, before: 3, after: 4 }]
}

test "the example has thousands of channels" {
  expect channel_count(example()) == 4096
  expect link_count(example()) == 43
}

test "an address has the fewest bits that can number a link's channels" {
  sizes = [1, 2, 3, 4, 5, 128, 129, 1_000_000]
  expect sizes.map(channels => Part { ..example()[0], channels }.address_bits())
    == [0, 1, 2, 2, 3, 7, 8, 20]
}

test "a mistake is reported with its line" {
  expect problem(parse, "# nothing") == "0: it has no parts"
  expect problem(parse, "\na 1 1 1 1 0")
    == "2: expected: name links channels bits rate before after"
  expect problem(parse, "a 1 1 1 1 0 0 0")
    == "1: expected: name links channels bits rate before after"
  expect problem(parse, "a_B-2 1 1 1 1 0 0") == "none"
  expect problem(parse, "a 1 1 1 1 0 0\na 1 1 1 1 0 0") == "2: there's already a part called a"
  expect problem(parse, "{each("1a", "a,b", "a/b", "é")} 1 1 1 1 0 0")
    == "1: a name starts with a letter, and has only letters, digits, - and _"
}

test "each number is checked at both ends of its range" {
  expect problem(parse, "a 1 1 1 1 0 0") == "none"
  expect problem(parse, "a 1000 1000 16 1000000000 100000000 100000000") == "none"
  expect problem(parse, "a 0 1 1 1 0 0") == "1: links must be a whole number from 1 to 1,000,000"
  expect problem(parse, "a 1 x 1 1 0 0") == "1: channels must be a whole number from 1 to 1,000,000"
  expect problem(parse, "a 1 1 17 1 0 0") == "1: bits must be a whole number from 1 to 16"
  expect problem(parse, "a 1 1 1 0 0 0") == "1: rate must be a whole number from 1 to 1,000,000,000"
  expect problem(parse, "a 1 1 1 1 -1 0")
    == "1: before must be a whole number from 0 to 100,000,000"
  expect problem(parse, "a 1 1 1 1 0 100000001")
    == "1: after must be a whole number from 0 to 100,000,000"
  expect problem(parse, "a 1000 1000 1 1 0 0\nb 1 1 1 1 0 0")
    == "2: the detector has more than 1,000,000 channels"
}

test "a damaged file is read or refused, and never panics" (position: u16, byte: u8) {
  var bytes = copy example_file.bytes
  bytes[Int(position) % bytes.size] = byte
  _ = problem(parse, bytes.utf8_lossy())
}
