type Ending = lf | cr_lf | cr

// Joining files leaves each one's byte order mark at the start of a line. An empty file's mark is
// followed by the next one's.
type MarkCount = Int where 0 <= it <= 2

data Written { marks: MarkCount, has_word: Bool, has_comment: Bool, ending: Ending }

test "every line is read once, under its own number, however the lines begin and end" (
  written: List<Written>,
) {
  var text = "", expected = List<(Int, Text)>()
  for index, line in written {
    text.add("\u{feff}".repeat(line.marks))
    text.add(" ")  // Without this, one line's CR and the next one's LF could make a CR LF.
    if line.has_word {
      text.add("word{index}")
      expected.push((index + 1, "word{index}"))
    }

    if line.has_comment { text.add("# comment") }
    text.add(match line.ending {
      :lf => "\n"
      :cr_lf => "\r\n"
      :cr => "\r"
    })
  }

  var found = List<(Int, Text)>()
  each_line(text, (edit line) => {
    word = line.name("a word")
    found.push((line.number, word))
  })

  expect found == expected
}
