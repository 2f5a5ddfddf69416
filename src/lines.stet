// What the input files have in common: lines of `name: values`, blank lines and # comments.
import unicode
import ./quantity { Weight, PositiveWeight }

// A mistake in a file. It has no line if it's about the file as a whole.
pub data Mistake { line: Int?, message: Text }

pub data Line { number: Int, text: Text }

// Returns the lines that say something. A line ends with LF, CR LF or CR alone.
pub fn of(file: Str) -> List<Line> {
  var found = List<Line>()
  with_line_feeds = file.replace("\r\n", "\n").replace("\r", "\n")
  for index, raw in with_line_feeds.trim_prefix("\u{feff}").lines() {
    line = Line { number: index + 1, text: unicode.trim(raw) }
    if line.text.is_empty() or line.is_comment() { continue }
    found.push(line)
  }

  found
}

// Inks are often known by a code, and mustn't drop out of a file unnoticed. So "#185 red" is a
// name, and "#C41 blue: 3", which could be either, is refused.
fn Line.is_comment(self) -> Bool {
  rest = @text.strip_prefix("#") else return false
  next = rest.chars.first() else return true
  if next.is_digit() { return false }
  if next.is_space() or next == '#' or not rest.has(':') { return true }
  fail @mistake(
    "this line could be a comment or an entry, so put a space after the # for a comment,"
      + " or drop the # from a name"
  )
}

pub fn Line.mistake(self, message: Str) -> Mistake { Mistake { line: @number, message } }

// Splits the line into its name and the words after the colon. A "g" that stands alone is a unit,
// and is left out.
pub fn Line.entry(self) -> (Text, List<Text>) {
  (name, some(values)) = @text.cut_last(':') else fail @mistake("expected a colon after the name")
  (@name(name), values.words().filter(word => word != "g").map(word => Text(word)))
}

// A name may have colons, so the first of two entries would pass for part of the second's name.
// `keyword` is a word that every entry has among its values.
pub fn Line.check_one_entry(self, keyword: Str) {
  (before_values, _) = @text.cut_last(':')
  (_, some(between_colons)) = before_values.cut(':') else return
  if between_colons.words().has(keyword) {
    fail @mistake("expected one entry, and any # comment on a line of its own")
  }
}

pub fn Line.name(self, typed: Str) -> Text {
  name = unicode.trim(typed)
  if name.is_empty() { fail @mistake("the name is missing") }
  if name.char_list().any(c => c.is_unsafe_to_print()) {
    fail @mistake("the name has a control character in it")
  }

  name
}

pub fn Line.weight(self, word: Str) -> Weight {
  quantity.read_weight(word) else fail @bad_number(word, "grams from 0 to 1000000")
}

pub fn Line.positive_weight(self, word: Str) -> PositiveWeight {
  PositiveWeight.of(@weight(word)) else fail @mistake("expected more than 0 g")
}

pub fn Line.bad_number(self, word: Str, expected: Str) -> Mistake {
  if quantity.could_be_thousands(word) {
    return @mistake("the comma in {word} could mean thousands, so write a point or leave it out")
  }

  @mistake("expected {expected}, with up to 6 decimal places, but found {word}")
}
