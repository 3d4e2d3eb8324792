// Reads the comments, words and numbers of a notebook, or of the declarations given to `predict`.
import scan { Scanner }
import ./keywords { Spelling, TypeWord, is_keyword, is_qualifier, word_chars }
import ./record { Kind }

// As in C, a line may end with LF, CR LF or CR alone.
pub fn with_lf_endings(text: Str) -> Text {
  claim not result.bytes.has('\r')

  text.replace("\r\n", "\n").replace("\r", "\n")
}

pub fn scanner(text: Str) -> Scanner {
  // A scanner only ends a line at LF, so a comment would run on past any other ending.
  proved require not text.bytes.has('\r')

  input = scan.new(text, scan.Comments { line: "//", open: "/*", close: "*/" })
  check_comments(input)
  input
}

// Fails if a comment has `/*` inside it. If a `*/` is forgotten, that's the only sign that the
// scanner would skip everything up to the end of the next comment.
fn check_comments(take input: Scanner) {
  loop {
    _ = input.eat_until('/')
    start = input.offset()
    if input.eat("/*") {
      inside = input.eat_until_text("*/")
      if not input.eat("*/") { return }  // The scanner stops at a comment that never ends.

      // A comment that begins `/*/` would end this one. But `//*/` only ends a row of slashes.
      if inside.contains("/*") or (inside.ends_with("/") and not inside.ends_with("//")) {
        fail input.error_at(start, "this comment has `/*` inside it, so it may be missing its `*/`")
      }
    } else if input.eat("//") {
      _ = input.eat_until('\n')
    } else if not input.eat("/") {
      return
    }
  }
}

pub fn eat_keyword(edit input: Scanner, keyword: Str) -> Bool {
  input.eat_keyword(keyword, word_chars)
}

// The same as `skip_to_token`, but much quicker if there's at most a run of spaces to skip.
pub fn peek_token(edit input: Scanner) -> u8? {
  input.skip_while(" ")
  if input.peek_byte() is some(first) and first > ' ' and first != '/' { return first }
  input.skip_to_token()
}

pub fn token_offset(edit input: Scanner) -> Size {
  _ = peek_token(edit input)
  input.offset()
}

pub fn read_name(edit input: Scanner) -> Text {
  at = token_offset(edit input)
  name = copy input.eat_while(word_chars)
  if name.is_empty() or name[0].is_digit() { fail input.error_at(at, "expected a name") }
  if is_keyword(name) { fail input.error_at(at, "expected a name, and not `{name}`") }
  name
}

pub fn read_number(edit input: Scanner, what: Str, low: Int, high: Int) -> Int {
  at = token_offset(edit input)
  if read_decimal(edit input) is some(number) and low <= number <= high { return number }
  fail input.error_at(at, "expected {what} from {low.with_commas()} to {high.with_commas()}")
}

// Reads a word, and returns none if it isn't a number that fits in an Int.
pub fn read_decimal(edit input: Scanner) -> Int? {
  at = token_offset(edit input)
  digits = copy input.eat_while(word_chars)

  // C would read 010 as eight, and someone copying a printout might mean ten.
  if digits.size > 1 and digits[0] == '0' {
    fail input.error_at(at, "write numbers in decimal, with no leading zero")
  }

  digits.to_int()
}

pub fn read_kind(edit input: Scanner) -> Kind? {
  if eat_keyword(edit input, "struct") { return :struct }
  if eat_keyword(edit input, "union") { :union } else { none }
}

// Reads the words of a basic type, and any qualifiers among them.
pub fn read_spelling(edit input: Scanner) -> Spelling {
  var spelling = Spelling.new()
  loop {
    var ahead = input
    word = ahead.eat_word(word_chars)
    if TypeWord.from_name(word) is some(found) {
      spelling.add(found)
    } else if not is_qualifier(word) {
      return spelling
    }

    input = ahead
  }
}
