// Reads through a header's tokens. Each declaration has a reader of its own, and so has the body of
// each record, so that a doubt in one of them can't rule out another.
import ./doubt { Doubt }
import ./source { Heading, Source, is_plain_word }
import ./tokens { Token }

pub type TokenReader {
  pub readonly source: read Source,
  pub readonly at: Size,

  // The first doubt on a token that this has eaten. What it passes over doesn't count.
  pub readonly doubt: Doubt? = none,
}

pub fn TokenReader.new(source: Source, at: Size) -> TokenReader { TokenReader { source, at } }

pub fn TokenReader.next(self) -> read Token { @source.tokens[@at] }

pub fn TokenReader.advance(edit self) -> Str {
  require @at < @source.end()

  token = @source.tokens[@at]
  if @doubt is none and token.doubt is some(doubt) { @doubt = doubt }
  @at += 1
  token.text
}

pub fn TokenReader.eat(edit self, text: Str) -> Bool {
  if @next().text != text { return false }
  _ = @advance()
  true
}

// Eats any word but `struct` and `union`, which may begin a record.
pub fn TokenReader.eat_word(edit self) -> Text? {
  if is_plain_word(@next()) { @advance() } else { none }
}

// If there are only words between here and a colon, returns the tokens from `start` up to it.
pub fn TokenReader.up_to_colon(self, start: Size) -> [Token]? {
  var end = @at
  while @source.tokens[end].is_word() { end += 1 }
  if @source.tokens[end].text == ":" { @source.tokens[start..end] } else { none }
}

// Returns the record that begins at the next token.
pub fn TokenReader.heading(self) -> Heading? { @source.heading_at(@at) }

// Moves past a record's closing brace, once another reader has read its body.
pub fn TokenReader.skip(edit self, heading: Heading) { @at = heading.close + 1 }

// Passes the next token, or all that it brackets, and returns the records that begin there.
pub fn TokenReader.pass_over(edit self) -> List<Heading> {
  require @at < @source.end()

  end = @source.after(@at)
  var passed = List<Heading>()
  for at in @at..end {
    if @source.heading_at(at) is some(heading) { passed.push(heading) }
  }

  @at = end
  passed
}
