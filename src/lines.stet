// What profiles and recordings have in common: lines of words, comments, names and times.

// This is over 30,000 years, and leaves room to add times without overflow.
pub const max_millis = 1_000_000_000_000_000

pub type Millis = Int where 0 <= it <= max_millis

// Something that's wrong with an input file.
pub data Mistake { line: Int, message: Text }

// A line that isn't blank, read from left to right.
pub type Line { pub readonly number: Int, words: List<Text>, position: Size = 0 }

// Calls `handle` for each line that has any words. It has to read all of them.
pub fn each_line(input: [u8], handle: fn(edit Line) fails Mistake) {
  var number = 0
  for bytes in with_lf_endings(input).split('\n') {
    number += 1
    (code, _) = without_byte_order_marks(bytes).cut('#')
    text = code.utf8() else fail Mistake { line: number, message: "this line isn't UTF-8" }
    spaced = text.replace("=", " = ").replace("+", " + ")
    var line = Line { number, words: spaced.words().map(word => "{word}") }
    if line.is_finished() { continue }

    handle(edit line)
    if not line.is_finished() { fail line.expected("the end of the line") }
  }
}

fn with_lf_endings(input: [u8]) -> List<u8> { input.replace("\r\n", "\n").replace("\r", "\n") }

// Files that have been joined can have one at the start of any line, or more after an empty file.
fn without_byte_order_marks(line: [u8]) -> [u8] {
  var rest = line
  while rest.strip_prefix("\u{feff}") is some(after) { rest = after }
  rest
}

pub fn Line.is_finished(self) -> Bool { @position >= @words.size }

pub fn Line.has(self, word: Str) -> Bool { @words.has(word) }

pub fn Line.mistake(self, take message: Text) -> Mistake { Mistake { line: @number, message } }

pub fn Line.expected(self, what: Str) -> Mistake {
  found = @words.get(@position) else return @mistake("expected {what}, but the line ends")
  @mistake("expected {what}, but found '{found}'")
}

// Reads the next word only if it's this one.
pub fn Line.accept(edit self, word: Str) -> Bool {
  if @words.get(@position) != word { return false }
  @position += 1
  true
}

pub fn Line.name(edit self, what: Str) -> Text {
  word = @words.get(@position) else fail @expected(what)
  if not word.bytes.all(byte => byte.is_letter() or byte.is_digit() or byte is '_' | '-') {
    fail @mistake("expected {what}, but '{word}' isn't made of a-z, A-Z, 0-9, _ and -")
  }

  @position += 1
  word
}

pub fn Line.millis(edit self) -> Millis {
  @number_up_to(max_millis, "a whole number of milliseconds from 0 to 10^15")
}

pub fn Line.number_up_to(edit self, limit: Int, what: Str) -> Int {
  word = @words.get(@position) else fail @expected(what)
  number = word.parse_digits(10) else fail @expected(what)
  if number > limit { fail @expected(what) }
  @position += 1
  number
}
