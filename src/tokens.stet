// Splits a header into lines of C tokens, without its comments.
import ./doubt { Doubt }

// A token with a doubt came from something that relic doesn't follow. No record that needs such a
// token is laid out. Few tokens have one, so it's behind a pointer, which keeps them all small.
pub data Token { text: Text, line: Int, follows_space: Bool = true, doubt: Frozen<Doubt>? = none }

// Something that stops a whole header from being read.
pub data Mistake { line: Int, message: Text }

// Some compilers allow `$` in a name, so it mustn't end one.
const word_chars = ascii_set_where(c => c is 'a'..='z' | 'A'..='Z' | '0'..='9' | '_' | '$')

// These include the form feed, and the zeros that fill a tape's last block.
const spaces = ascii_set_where(c => c is ' ' | '\t' | 0 | 11 | 12)

const pairs: List<Text> = ["<<", ">>", "<=", ">=", "==", "!=", "&&", "||", "++", "--", "##"]

pub fn Token.is_word(self) -> Bool {
  @text.get(0) is some(first) and word_chars.has(first) and not first.is_digit()
}

// Returns the lines that have any tokens. A line runs on past a backslash at its end, or a line
// break inside a comment, but each token has the number of the line that it's written on.
pub fn lines(header: [u8]) -> List<List<Token>> {
  (text, breaks) = spliced(without_trigraphs(header.strip_prefix("\u{feff}") else header))
  var found = List<List<Token>>(), tokens = List<Token>(), at = 0, line = 1, follows_space = true
  while at < text.size {
    while line <= breaks.size and breaks[line - 1] <= at { line += 1 }
    rest = text[at..]
    gap = gap_size(rest) else fail Mistake { line, message: "this comment never ends" }
    if rest[0] == '\n' and not tokens.is_empty() { found.push(replace(edit tokens, [])) }
    if gap > 0 {
      at += gap
    } else {
      size = token_size(rest)
      tokens.push(Token { text: rest[..size].utf8_lossy(), line, follows_space })
      at += size
    }

    follows_space = gap > 0
  }

  if not tokens.is_empty() { found.push(tokens) }
  found
}

// The character that `??` and this one stand for.
table trigraph(third: u8) -> u8? {
  '='  => '#'
  '('  => '['
  '/'  => '\\'
  ')'  => ']'
  '\'' => '^'
  '<'  => '{'
  '!'  => '|'
  '>'  => '}'
  '-'  => '~'
  else => none
}

fn without_trigraphs(header: [u8]) -> List<u8> {
  var text = List<u8>(), rest = header
  while rest.find_bytes("??") is some(at) {
    text.extend(rest[..at])
    if rest.get(at + 2) is some(third) and trigraph(third) is some(meaning) {
      text.push(meaning)
      rest = rest[at + 3..]
    } else {
      text.push('?')  // The second may still begin one, as in `???=`.
      rest = rest[at + 1..]
    }
  }

  text.extend(rest)
  text
}

// Joins the lines that end with a backslash, and ends the others with LF. Also returns where in the
// new text each of the old lines after the first begins.
fn spliced(header: [u8]) -> (List<u8>, List<Size>) {
  var text = List<u8>(), breaks = List<Size>()
  for at, byte in header {
    if byte == '\n' and header[..at].last() == '\r' { continue }
    if byte is not '\n' | '\r' {
      text.push(byte)
      continue
    }

    if header[..at].last() == '\\' { _ = text.pop() } else { text.push('\n') }
    breaks.push(text.size)
  }

  (text, breaks)
}

// Returns the size of the space or comment that comes first, or none if that never ends.
fn gap_size(text: [u8]) -> Int? {
  if text.starts_with("/*") { return (try text[2..].find_bytes("*/")) + 4 }
  if text.starts_with("//") { return text.find_or_end('\n') }
  if text[0] == '\n' { 1 } else { text.skip(0, spaces) }
}

fn token_size(text: [u8]) -> Int {
  if word_chars.has(text[0]) { return text.skip(0, word_chars) }

  // A quote that isn't closed on its line may be an apostrophe, in a part that's never read.
  if text[0] is '"' | '\'' { return quoted_size(text) else 1 }
  if pairs.any(pair => text.starts_with(pair)) { 2 } else { 1 }
}

fn quoted_size(text: [u8]) -> Int? {
  var at = 1
  while text.get(at) is some(byte) and byte != '\n' {
    if byte == text[0] { return at + 1 }
    at += if byte == '\\' { 2 } else { 1 }
  }

  none
}
