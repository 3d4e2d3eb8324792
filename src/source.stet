// A header's tokens, with where each bracket closes and each record begins.
part source_doubts

import ./doubt { Doubt }
import ./record { Kind }
import ./tokens { Mistake, Token }

pub type Source {
  pub readonly tokens: List<Token>,  // The last one is empty, and is never passed.
  ends: List<Size>,  // the position after each token, or after the bracket that closes it
  includes: List<Int>,  // the line of each `#include`, in order
}

// The start of a record's definition, up to its opening brace.
pub data Heading {
  kind: Kind,
  line: Int,
  name: Text?,  // its tag, or else the first name that's declared with it
  is_tagged: Bool,
  subscripts: Int,  // how many times `[0]` has to follow that name, to reach the record
  keyword: Size,    // the position of its `struct` or `union`
  body: Size,       // the position after its opening brace
  close: Size,      // that of its closing brace
  declared: Size,   // that of the first name after the closing brace, if there's one
}

// These can come before a record's keyword, or after its closing brace.
const modifiers: List<Text> = ["const", "volatile", "typedef", "static", "extern"]

// Fails if the braces don't balance. Any other bracket that isn't closed by the end of its
// declaration is an ordinary token, so that it can't swallow the next ones.
pub fn Source.new(take tokens: List<Token>, take includes: List<Int>) -> Source {
  tokens.push(Token { text: "", line: tokens.last()?.line else 1 })
  var ends: List<Size> = List.filled_by(tokens.size, at => at + 1), open = List<Size>()
  for at, token in tokens {
    if token.text is "\{" | "(" | "[" { open.push(at) }
    if token.text is ";" | "}" | "" {
      while open.last() is some(last) and tokens[last].text != "\{" { _ = open.pop() }
    }

    if open.last() is some(last)
        and (tokens[last].text, token.text) is ("\{", "}") | ("(", ")") | ("[", "]") {
      ends[last] = at + 1
      _ = open.pop()
    } else if token.text == "}" {
      fail Mistake { line: token.line, message: "this `}` closes nothing" }
    }
  }

  if open.last() is some(last) {
    fail Mistake { line: tokens[last].line, message: "this `\{` is never closed" }
  }

  carry_extensions_forward(edit tokens, ends)
  Source { tokens, ends, includes }
}

// The position of the empty token that comes last.
pub fn Source.end(self) -> Size { @tokens.size - 1 }

// Returns the position after a token, or after the bracket that closes it.
pub fn Source.after(self, at: Size) -> Size { @ends[at] }

// Whether it's a word other than `struct` and `union`.
pub fn is_plain_word(token: Token) -> Bool {
  token.is_word() and Kind.from_name(token.text) is none
}

// Returns the record whose definition begins here.
pub fn Source.heading_at(self, keyword: Size) -> Heading? {
  kind = try Kind.from_name(@tokens[keyword].text)
  brace = try @opening_brace(keyword)
  close = @ends[brace] - 1
  is_tagged = brace > keyword + 1

  var declared = close + 1
  while @tokens[declared].text is "*" | "(" or modifiers.has(@tokens[declared].text) {
    declared += 1
  }

  name = @tokens[if is_tagged { brace - 1 } else { declared }]
  Heading {
    kind,
    line: @tokens[keyword].line,
    name: if is_plain_word(name) { name.text } else { none },
    is_tagged,
    subscripts: if is_tagged or not is_plain_word(name) { 0 } else { @subscripts(close, declared) },
    keyword,
    body: brace + 1,
    close,
    declared,
  }
}

// Counts the dimensions and stars around the name at `declared`, from the name outward. A function
// has none, as it's neither an array nor a pointer.
fn Source.subscripts(self, close: Size, declared: Size) -> Int {
  var count = 0, after = declared + 1
  for before in reverse close..declared {
    while @tokens[after].text is "[" | "(" {
      if @tokens[after].text == "[" { count += 1 }
      if count == 0 { return 0 }
      after = @ends[after]
    }

    if @tokens[before].text == "*" { count += 1 }
    if (@tokens[before].text, @tokens[after].text) is ("(", ")") { after += 1 }
  }

  count
}

// Finds the brace after `struct`, if that defines a record. It also finds that of an odd heading,
// such as `struct PACKED tag {`, as the record has to be named.
fn Source.opening_brace(self, keyword: Size) -> Size? {
  var brace = keyword + 1
  while @tokens[brace].text == "(" or is_plain_word(@tokens[brace]) { brace = @ends[brace] }

  if @tokens[brace].text != "\{" { return none }
  if brace <= keyword + 2 or is_suspect(@tokens[keyword + 1]) { return brace }

  // These are `struct tag f() { … }`, and `struct tag v { 1, 2 }` as the first compilers had it.
  is_function = @tokens[brace - 1].text == ")" and @ends[keyword + 2] != brace
  is_variable = not @tokens[brace..@ends[brace]].any(token => token.text == ";")
  if is_function or is_variable { none } else { brace }
}
