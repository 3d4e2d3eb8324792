// Keeps the headers' macros, and replaces them.
//
// No layout is based on a macro with parameters. But it may hold a brace or a whole record, which
// has to be named as left out. So it's replaced too, by its name and then its text, all in doubt.
import ./doubt { Doubt }
import ./tokens { Token }

// One use of a macro may lead to this many tokens. Forty macros that each use the last one twice
// would otherwise fill any memory.
pub const max_expansion = 1_000_000

type Macro { parameters: List<Text>?, body: List<Token> }

pub type Macros { by_name: Map<Text, Macro> }

// Where the tokens are. Only a condition has the operator `defined`.
pub type Context = declarations | condition

pub fn Macros.new() -> Macros { Macros { by_name: Map() } }

pub fn Macros.has(self, name: Str) -> Bool { @by_name.has(name) }

// `rest` is all that follows the name. It's never refused, since the macro may never be used.
pub fn Macros.define(edit self, name: Str, rest: [Token]) {
  if rest.first() is some(first) and first.text == "(" and not first.follows_space {
    end = rest.find_where(it => it.text == ")").map(at => at + 1) else rest.size
    parameters = rest[..end].filter(it => it.is_word()).map(it => it.text)
    @by_name[name] = Macro { parameters, body: rest[end..] }
  } else {
    @by_name[name] = Macro { parameters: none, body: rest }
  }
}

pub fn Macros.undefine(edit self, name: Str) { _ = @by_name.swap_remove(name) }

// Adds the source to the output, with every macro replaced. Its tokens get the line where it was
// used.
pub fn Macros.expand(self, source: [Token], context: Context, edit output: List<Token>) {
  var input = Input { source, pending: [], active: Set() }
  while input.source.first() is some(first) {
    start = output.size
    input.added = 0
    loop {
      token = input.next() else break
      @replace(token, edit input, edit output, context)
      if input.added > max_expansion {
        output.truncate(start)
        output.push(Token { ..first, doubt: Frozen.of(Doubt.long_macro(max_expansion)) })
        input.pending.clear()
        input.active = Set()
      }

      input.leave_finished_macros()
      if input.pending.is_empty() { break }
    }
  }
}

fn Macros.replace(
  self,
  take token: Token,
  edit input: Input,
  edit output: List<Token>,
  context: Context,
) {
  if context is :condition and token.text == "defined" and input.read_operand() is some(name) {
    return output.push(Token { ..token, text: if @has(name) { "1" } else { "0" } })
  }

  macro = @by_name.get(token.text) else return output.push(token)
  if input.active.has(token.text) { return output.push(token) }
  parameters = macro.parameters else return input.insert(token, macro.body)
  if input.peek() != "(" { return output.push(token) }

  token.doubt = Frozen.of(Doubt.macro_with_parameters(token.text))
  output.push(token)
  arguments = input.read_arguments() else return
  input.insert(token, substituted(macro.body, parameters, arguments))
}

fn substituted(body: [Token], parameters: [Text], arguments: [List<Token>]) -> List<Token> {
  var text = List<Token>(), is_pasting = false
  for token in body {
    if text.size > max_expansion { break }
    if token.text == "##" {
      is_pasting = true
      continue
    }

    start = text.size
    if parameters.find(token.text) is some(index) and index < arguments.size {
      text.extend(arguments[index])
    } else if token.text == "__VA_ARGS__" and parameters.size < arguments.size {
      for index, argument in arguments[parameters.size..] {
        if index > 0 { text.push(Token { ..token, text: "," }) }
        text.extend(argument)
      }
    } else {
      text.push(token)
    }

    if is_pasting and 0 < start < text.size and text[start - 1].is_word() {
      right = text.remove(start)
      text[start - 1].text.add(right.text)
    }

    is_pasting = false
  }

  text
}

type Item = token(Token) | end_of(macro: Text)

// The tokens that are still to be read: those that are pending, last first, and then the source.
type Input {
  source: [Token],
  pending: List<Item>,
  active: Set<Text>,  // A macro isn't replaced inside its own text.
  added: Int = 0,
}

// Puts a macro's text in place of its name.
fn Input.insert(edit self, name: Token, text: [Token]) {
  @active.add(name.text)
  @pending.push(:end_of(name.text))
  for token in reverse text {
    @pending.push(:token(Token { ..token, line: name.line, doubt: name.doubt }))
  }

  @added += text.size
}

fn Input.leave_finished_macros(edit self) {
  while @pending.last() is some(:end_of(macro)) {
    _ = @active.swap_remove(macro)
    _ = @pending.pop()
  }
}

fn Input.next(edit self) -> Token? {
  @leave_finished_macros()
  if @pending.pop() is some(:token(token)) { return token }
  token = try @source.first()
  @source = @source[1..]
  token
}

fn Input.peek(self) -> Text? {
  if @pending.last_where(item => item is :token(_)) is some(:token(token)) { return token.text }
  @source.first()?.text
}

// Reads the `NAME` or `(NAME)` after `defined`. If it's neither, the condition is refused for the
// `defined` that stays in it.
fn Input.read_operand(edit self) -> Text? {
  has_bracket = @peek() == "("
  if has_bracket { _ = @next() }
  name = try @next()
  if not name.is_word() or (has_bracket and @next()?.text != ")") { return none }
  name.text
}

// Reads `(a, b)`. If the bracket is never closed, it leaves the tokens to be read again.
fn Input.read_arguments(edit self) -> List<List<Token>>? {
  source = @source
  var arguments = List<List<Token>>(), read = List<Token>(), depth = 0
  while @next() is some(token) {
    read.push(token)
    if token.text == "(" { depth += 1 }
    if token.text == ")" { depth -= 1 }
    if depth == 0 { return arguments }
    if depth == 1 and (token.text == "," or token.text == "(") {
      arguments.push([])
    } else {
      arguments[arguments.size - 1].push(token)
    }
  }

  for token in reverse read[..read.size - source.size] { @pending.push(:token(token)) }
  @source = source
  none
}
