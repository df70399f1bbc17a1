// Splits text into words, and reads the names, dates and amounts that contracts and events share.
import printf
import time { Date }
import unicode
import ./amounts { Days, PerKg, Score, Tolerance, Weight }

pub data Mistake { line: Int, message: Text }

type Word { text: Text, line: Int }

pub type Words { words: List<Word>, position: Size = 0, last_line: Int }

// Braces and colons are words by themselves, and # begins a comment. Accents are normalized, so
// that María is one name however it was typed.
pub fn Words.new(text: Str, first_line: Int = 1) -> Words {
  var words = List<Word>(), last_line = first_line
  for index, line in text.lines() {
    spaced = line.cut('#').0.replace("\{", " \{ ").replace("}", " } ").replace(":", " : ")
    for word in unicode.words(spaced) {
      last_line = first_line + index
      words.push(Word { text: unicode.nfc(word), line: last_line })
    }
  }

  Words { words, last_line }
}

pub fn Words.is_at_end(self) -> Bool { @position >= @words.size }

// The line of the next word.
pub fn Words.line(self) -> Int { @words.get(@position)?.line else @last_line }

pub fn Words.is_next(self, text: Str, ahead: u8 = 0) -> Bool {
  @words.get(@position + ahead) is some(word) and word.text == text
}

// Moves past the next word if it's `text`, and returns whether it was.
pub fn Words.accept(edit self, text: Str) -> Bool {
  if not @is_next(text) { return false }
  @position += 1
  true
}

pub fn Words.skip(edit self, text: Str) {
  if not @accept(text) { fail @expected("`{text}`") }
}

pub fn Words.expected(self, wanted: Str) -> Mistake {
  found = match @words.get(@position) {
    some(word) => "`{printf.replace_control_chars(word.text)}`"
    none => "nothing more"
  }

  Mistake { line: @line(), message: "expected {wanted}, but found {found}" }
}

fn Words.value<T: Owned>(edit self, wanted: Str, parse: fn(Str) -> T?) -> T {
  word = @words.get(@position) else fail @expected(wanted)
  value = parse(word.text) else fail @expected(wanted)
  @position += 1
  value
}

fn read_name(word: Str) -> Text? {
  chars = word.char_list()
  is_name = unicode.is_letter(try chars.first())
    and chars.all(char => unicode.is_letter(char) or char is '0'..='9' | '-' | '_')
  if is_name { word } else { none }
}

pub fn Words.is_name_next(self) -> Bool {
  @words.get(@position) is some(word) and read_name(word.text) is not none
}

pub fn Words.name(edit self, wanted: Str) -> Text { @value(wanted, word => read_name(word)) }

// The limit on the year leaves room in the calendar for any bill's due date.
pub fn Words.date(edit self) -> Date {
  @value("a date such as 2026-10-31", word => {
    date = try Date.parse(word)
    if date.year < 9000 { date } else { none }
  })
}

pub fn Words.days(edit self) -> Days {
  days = @value("a number of days up to 9,999", word => amounts.read_days(word))
  if not @accept("day") { @skip("days") }
  days
}

pub fn Words.tolerance(edit self) -> Tolerance {
  tolerance =
    @value("a number from 0 to 20, with two decimals at most", word => amounts.read_tolerance(word))
  @skip("percent")
  tolerance
}

pub fn Words.pesos(edit self) -> Int {
  @value("a whole number of pesos such as 1,250,000", word => amounts.read_pesos(word))
}

pub fn Words.weight(edit self) -> Weight {
  weight =
    @value("a weight such as 1,250.5, from 0.01 to a billion", word => amounts.read_weight(word))
  @skip("kg")
  weight
}

pub fn Words.per_kg(edit self) -> PerKg {
  @value("pesos per kg such as 24,000, from 1 to a billion", word => amounts.read_per_kg(word))
}

pub fn Words.score(edit self) -> Score {
  @value("a score from 0 to 100", word => amounts.read_score(word))
}

test "words are split at spaces, braces and colons, and comments are left out" {
  var words = Words("\{Mari\u{301}a:# a comment\r\n\n  12.5 kg}")
  words.skip("\{")
  expect words.name("a name") == "Mar\u{ed}a"
  words.skip(":")
  expect words.line() == 3
  expect words.weight() == 12.5
  words.skip("}")
  expect words.is_at_end()
}

test "a mistake says what was expected, and where" {
  var words = Words("\n2026-02-30")
  expect words.date() fails Mistake {
    line: 2,
    message: "expected a date such as 2026-10-31, but found `2026-02-30`",
  }

  expect words.name("a name") fails Mistake { .. }
}

test "a message never carries a control character" {
  expect not Words("\u{1b}[2J").expected("a name").message.contains("\u{1b}")
}
