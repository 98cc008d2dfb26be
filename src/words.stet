// Reads one line a word at a time, for both of the languages: the frame's and the trainee's.
import ./locks { Lever }
import ./trains { Heading }

// What's wrong with a line, in words for whoever wrote it.
pub data Mistake { message: Text }

// The part of a line that's still to be read. Spaces and commas separate words. A comma matters in
// just one place, before a train's name, so `is_after_comma` says whether one came between the last
// word that was read and the next.
pub type Words { rest: Str, pub readonly is_after_comma: Bool = false }

const separators = ascii_set(" \t,")

// An editor may show any of these as the end of a line. CR LF goes first, as it's only one.
const line_breaks: List<Text> = ["\r\n", "\r", "\u{b}", "\u{c}", "\u{85}", "\u{2028}", "\u{2029}"]

// Ends each line with LF, so that a comment or a label can't swallow the lines that follow it.
pub fn with_plain_breaks(bytes: [u8]) -> List<u8> {
  var plain = copy bytes
  for line_break in line_breaks { plain = plain.replace(line_break, "\n") }
  plain
}

pub fn without_comment(line: Str) -> Str { line.cut('#').0 }

pub fn Words.new(line: Str) -> Words { Words { rest: line.trim_chars(separators) } }

pub fn Words.is_empty(self) -> Bool { @rest.is_empty() }

// Returns the next word, which is empty at the end of the line.
fn Words.peek(self) -> Str { @rest[..(@rest.find_in(separators) else @rest.size)] }

pub fn Words.skip(edit self) {
  after = @rest[@peek().size..]
  @is_after_comma = after.trim_start().starts_with(",")
  @rest = after.trim_chars(separators)
}

pub fn Words.is_at(self, keyword: Str) -> Bool { @peek().equals_no_case_ascii(keyword) }

// Reads the keyword, in capitals or not, if it's next.
pub fn Words.eat(edit self, keyword: Str) -> ignorable Bool {
  is_next = @is_at(keyword)
  if is_next { @skip() }
  is_next
}

pub fn Words.unexpected(self, wanted: Str) -> Mistake {
  found = if @is_empty() { "the line ends" } else { "found \"{@peek()}\"" }
  Mistake { message: "expected {wanted}, but {found}" }
}

pub fn Words.keyword(edit self, keyword: Str) {
  if not @eat(keyword) { fail @unexpected("\"{keyword}\"") }
}

pub fn Words.end(self) {
  if not @is_empty() { fail @unexpected("nothing more") }
}

// A word such as "2a" was meant for a lever's number, so it's read as one and the mistake says so.
pub fn Words.next_starts_with_digit(self) -> Bool { @rest.get(0) is some('0'..='9') }

// The number may be 0, or too large for a lever's.
pub fn Words.next_is_all_digits(self) -> Bool {
  @next_starts_with_digit() and @peek().bytes.all(c => c.is_digit())
}

pub fn Words.lever(edit self) -> Lever {
  number = @peek().parse_digits(10) else fail @unexpected("a lever's number")
  lever = Lever.of(number) else fail @unexpected("a lever's number, from 1 up")
  @skip()
  lever
}

// Reads any word that can be shown as it is, and so typed back in. `wanted` says what it names.
pub fn Words.name(edit self, wanted: Str) -> Text {
  if @is_empty() or @peek().chars.any(c => c.is_unsafe_to_print()) { fail @unexpected(wanted) }
  name: Text = @peek()
  @skip()
  name
}

pub fn Words.heading(edit self) -> Heading {
  if @eat("up") { return :up }
  if @eat("down") { return :down }
  fail @unexpected("\"up\" or \"down\"")
}

// Returns the rest of the line, with a space for each tab.
pub fn Words.remainder(self) -> Text { @rest.replace("\t", " ") }

test "words are separated by spaces and commas" {
  var words = Words(without_comment("  Pull 1,2 ,\t3 # 4"))
  expect not words.eat("pul") and words.eat("pull")
  expect words.lever() == 1 and words.lever() == 2 and words.lever() == 3
  expect words.lever() fails Mistake { message: "expected a lever's number, but the line ends" }
}

test "a lever's number is a positive whole number" {
  var words = Words(each("0", "-1", "+1", "1.5", "1a", "99999999999999999999"))
  expect words.lever() fails Mistake { .. }
}
