fn read(text: [u8]) -> Recording { parse(text, Set.of(["a", "b"])) }

fn complaint(text: [u8]) -> Text {
  _ = read(text) catch mistake { return "{mistake.line}: {mistake.message}" }
  "accepted"
}

test "inputs are kept in order, with the buttons that are left down" {
  recording = read("5 down a\n5 down b\n9 up a")
  expect recording.inputs == [
    Input { at: 5, direction: :down, button: "a" },
    Input { at: 5, direction: :down, button: "b" },
    Input { at: 9, direction: :up, button: "a" },
  ]
  expect recording.still_down.keys() == ["b"]
}

test "comments, blank lines, tabs, CR LF and a byte-order mark are ignored" {
  expect read("\u{feff}# start\r\n\r\n 1\tdown a # now\r\n").inputs == read("1 down a").inputs
  expect read("## start\n1 down a # now # or never").inputs == read("1 down a").inputs
  expect read("").inputs.is_empty()
}

test "a comment ends with its line, even if that's a lone CR" {
  expect read("# start\r1 down a\r2 up a\r").inputs == read("1 down a\n2 up a").inputs
}

test "what no handheld could report is refused" {
  expect complaint("5 down a\n4 up a") == "2: time goes backward, from 5 to 4"
  expect complaint("0 down a\n\n1 down a") == "3: a is already down"
  expect complaint("0 up a") == "1: a is already up"
  expect complaint("0 down c") == "1: the profile has no button 'c'"
}

test "a malformed line is refused" {
  expect complaint("0 push a") == "1: expected 'down' or 'up', but found 'push'"
  expect complaint("0 down") == "1: expected a button, but the line ends"
  expect complaint("0 down a b") == "1: expected the end of the line, but found 'b'"
  expect complaint("0 down é")
    == "1: expected a button, but 'é' isn't made of a-z, A-Z, 0-9, _ and -"
  expect complaint("0 \u{feff}down a") == "1: expected 'down' or 'up', but found '\u{feff}down'"
  expect complaint([0xff]) == "1: this line isn't UTF-8"
}

test "a time is a whole number in range" {
  expect complaint("1000000000000000 down a") == "accepted"
  time = each("-1", "1.5", "1000000000000001", "99999999999999999999999")
  expect complaint("{time} down a")
    == "1: expected a whole number of milliseconds from 0 to 10^15, but found '{time}'"
}
