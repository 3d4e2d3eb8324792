// Reads the records in the machine's own headers. Each record's braces are either read here, or
// passed over by `pass_over`, and both ways end with it being listed or named as left out.
import ./catalog { Catalog, Checked, Draft, Refusal }
import ./constants { max_nesting }
import ./doubt { Doubt }
import ./keywords { Spelling, TypeWord, is_name, is_qualifier, is_type_word }
import ./listing { Listing, Outcome }
import ./machine { Machine }
import ./macros { Macros }
import ./members { Count, Type }
import ./preprocessor
import ./record { Kind, Listed, Member, Record, RecordId }
import ./source { Heading, Source }
import ./token_reader { TokenReader }
import ./tokens { Token }
import ./types { Tag, Types }

// `cause` is the line that the reason is about.
pub data LeftOut { file: Text, line: Int, subject: Text, reason: Text, cause: Int }

pub type Headers {
  macros: Macros,
  types: Types,
  listing: Listing,
  pub readonly left_out: List<LeftOut> = [],

  // Equal records share an id, so that those that hold them are equal too.
  ids: Map<Record, RecordId> = Map(),

  file: Text = "",  // the header that's being read
}

pub fn Headers.new(machine: Machine) -> Headers {
  Headers {
    macros: Macros.new(),
    types: Types { machine, catalog: Catalog.new() },
    listing: Listing.new(),
  }
}

// These are apart from the notebook's, and have their own ids.
pub fn Headers.records(self) -> [Record] { @types.catalog.records }

pub fn Headers.listed(self) -> [Listed] { @listing.listed }

// Reads the next header. It only fails with a Mistake, after which nothing should be predicted.
pub fn Headers.read(edit self, file: Str, contents: [u8]) {
  @file = file
  (tokens, includes) = preprocessor.preprocess(contents, edit @macros)
  for token in tokens {
    if token.doubt is some(doubt) and doubt is :long_macro(_) {
      @leave_out("any record in {token.text}", token.line, doubt.reason(), token.line)
    }
  }

  source = Source.new(tokens, includes)
  var at: Size = 0
  while at < source.end() {
    var input = TokenReader.new(source, at)
    word = source.tokens[at].text
    if word is "typedef" | "struct" | "union" or is_type_word(word) {
      @read_declaration(edit input) catch TooDeep(_) {
        panic("the outermost record isn't inside any")
      }
    } else {
      @pass_over(edit input)
    }

    at = input.at
  }
}

// Reads a declaration's type, and if it's a typedef, the names that it defines. It stops at
// anything that it can't read, and leaves that to be passed over.
fn Headers.read_declaration(edit self, edit input: TokenReader) {
  (base, is_typedef) = @read_specifiers(edit input)
  if not is_typedef { return }
  loop {
    (name, declared) = @read_declarator(edit input, base) catch _ { return }
    is_readable = input.next().text is "," | ";"
    @types.define_name(
      name,
      if input.doubt is some(doubt) {
        :unknown(doubt.reason())
      } else if is_readable {
        declared
      } else {
        :unknown("the typedef of {name} can't be read")
      },
    )

    if not input.eat(",") { return }
  }
}

fn Headers.pass_over(edit self, edit input: TokenReader) {
  for heading in input.pass_over() {
    reason = "it's inside a part that's passed over"
    @leave_out(title(heading), heading.line, reason, heading.line)
  }
}

fn Headers.leave_out(edit self, subject: Str, line: Int, reason: Str, cause: Int) {
  @left_out.push(LeftOut { file: @file, line, subject, reason, cause })
}

fn title(heading: Heading) -> Text {
  if heading.name is some(name) { "{heading.kind.name} {name}" } else { "a {heading.kind.name}" }
}

// Reads a record's definition, and returns its type.
fn Headers.read_record(edit self, edit outer: TokenReader, heading: Heading) -> Type {
  max_depth max_nesting

  tag = if heading.is_tagged { heading.name } else { none }
  if tag is some(name) {
    _ = @types.tags.get_or_insert(name, Tag { kind: heading.kind })
  }

  var input = TokenReader.new(outer.source, heading.body)
  @listing.begin(@records().size)
  outcome = @define(edit input, heading) catch e {
    reason = match e {
      Refusal(refusal) => refusal.reason
      TooDeep(_) => "records are nested too deeply"
    }

    is_in_body = heading.body < input.at < heading.close
    cause = if is_in_body { input.next().line } else { heading.line }
    @leave_out(title(heading), heading.line, reason, cause)
    Outcome.left_out
  }

  // The records inside one that's left out may still be sound.
  while input.at < heading.close {
    inner = input.heading() else {
      @pass_over(edit input)
      continue
    }

    _ = @read_record(edit input, inner) catch TooDeep(_) { @pass_over(edit input) }
  }

  outer.skip(heading)
  @listing.end(heading, outcome)
  meaning: Type = match outcome {
    :fresh(id, _) | :repeat(id) => :element(:record(id))
    :left_out => :unsized("it holds {title(heading)}, which is left out")
  }

  name = tag else return meaning
  @types.define_tag(heading.kind, name, meaning)
  :tagged(heading.kind, name)
}

// Reads a record's members, and gives it an id.
fn Headers.define(edit self, edit input: TokenReader, heading: Heading) -> Outcome {
  checked = @read_members(edit input, heading)
  known = @ids.get(checked.record)
  if known is some(id) and @listing.is_repeat(id, heading) { return :repeat(id) }

  name = copy checked.record.name
  if heading.is_tagged and @types.tags[name].meaning is not none {
    fail Refusal { reason: "there's already a record called {name}" }
  }

  id = known else @types.catalog.add(checked)
  @ids[@records()[id]] = id
  :fresh(id, name)
}

// Reads up to the closing brace, or fails at the first thing that rules the record out.
fn Headers.read_members(edit self, edit input: TokenReader, heading: Heading) -> Checked {
  refuse_for(input.source.doubt_around(heading))
  name = heading.name else fail Refusal { reason: "it has no tag, and no name is declared with it" }
  check_name(name)
  var draft = Draft.new(heading.kind, name)
  while input.at < heading.close {
    start = input.at
    (base, is_typedef) = @read_specifiers(edit input)
    if is_typedef { fail Refusal { reason: "a member can't be a typedef" } }
    loop {
      // A doubt comes first, as it may be why the member couldn't be read.
      refusal = @add_member(edit input, start, base, edit draft)
      refuse_for(input.doubt)
      if refusal is some(it) { fail it }
      if not input.eat(",") { break }
    }

    expect_token(edit input, ";")
  }

  refuse_for(input.doubt)  // The last `;` may have one.
  draft.finish()
}

fn refuse_for(doubt: Doubt?) {
  if doubt is some(it) { fail Refusal { reason: it.reason() } }
}

// Reads a member into the draft, or returns why it can't be there.
fn Headers.add_member(
  edit self,
  edit input: TokenReader,
  start: Size,
  base: Type,
  edit draft: Draft,
) -> Refusal? {
  (name, member) = @read_member(edit input, start, base) catch e { return e }
  draft.add(name, member, @types.catalog) catch e { return e }
  none
}

// The member's declaration begins at `start`, and has been read as far as its type or a comma.
fn Headers.read_member(
  edit self,
  edit input: TokenReader,
  start: Size,
  base: Type,
) -> (Text, Member) {
  if input.up_to_colon(start) is some([.., previous, word])
      and (previous.is_word() or previous.text == ",") {
    members.check_field_name(word.text)
  }

  (name, declared) = if input.next().text == ":" {
    ("", base)
  } else {
    @read_declarator(edit input, base)
  }

  member = if input.eat(":") {
    width = @read_width(edit input)
    scalar = members.field_type(@types.member(declared))
    members.bit_field(scalar, width, name != "", @types.machine, :header)
  } else {
    @types.member(declared)
  }

  if name != "" { check_name(name) }
  (name, member)
}

fn Headers.read_width(edit self, edit input: TokenReader) -> Count {
  start = input.at
  while input.next().text is not "," | ";" | "}" { @pass_over(edit input) }
  count_of(input.source.tokens[start..input.at])
}

fn check_name(word: Str) {
  if not is_name(word) { fail Refusal { reason: "expected a name, and not `{word}`" } }
}

// Reads the type that a declaration begins with, and whether it says `typedef`.
fn Headers.read_specifiers(edit self, edit input: TokenReader) -> (Type, Bool) {
  var spelling = Spelling.new(), named = List<Type>(), is_typedef = false
  loop {
    word = copy input.next().text
    has_type = not (spelling.is_empty and named.is_empty())

    // For a compiler without `void`, headers say `typedef int void`.
    is_void_as_name = word == "void" and (has_type or @types.typedefs.has(word))
    if word is "struct" | "union" | "enum" {
      named.push(@read_tagged(edit input))
    } else if is_qualifier(word) or word == "typedef" {
      if input.advance() == "typedef" { is_typedef = true }
    } else if TypeWord.from_name(word) is some(basic) and not is_void_as_name {
      spelling.add(basic)
      _ = input.advance()
    } else if not has_type and input.eat_word() is some(name) {
      named.push(@types.typedefs.get(name) else :unknown("the type name {name} is unknown"))
    } else {
      return (combined(spelling, named), is_typedef)
    }
  }
}

// Returns the type that some words of basic types, and some other types, make together.
fn combined(spelling: Spelling, named: [Type]) -> Type {
  if named.first_where(it => it is :unknown(_)) is some(unknown) { return unknown }
  if named is [only] and spelling.is_empty { return only }
  if named.is_empty() and spelling.basic_type() is some(basic) { return basic }
  :unknown("expected a basic type, a record or a typedef name")
}

// Reads a type that begins with `struct`, `union` or `enum`.
fn Headers.read_tagged(edit self, edit input: TokenReader) -> Type {
  if input.heading() is some(heading) { return @read_record(edit input, heading) }
  keyword = input.advance()
  tag = input.eat_word() else ""
  kind = Kind.from_name(keyword) else {
    if input.next().text == "\{" { @pass_over(edit input) }
    return :unknown("an enum's size is unknown")
  }

  if is_name(tag) { :tagged(kind, tag) } else { :unknown("expected a name after `{keyword}`") }
}

type Step = pointer | array(Count) | function

// Reads a name with the stars and brackets around it, and returns it with its type.
fn Headers.read_declarator(edit self, edit input: TokenReader, base: Type) -> (Text, Type) {
  var stars: List<Int> = [0]  // for each parenthesis that's open, and the outside
  loop {
    if input.eat("*") {
      stars[stars.size - 1] += 1
    } else if input.eat("(") {
      stars.push(0)
    } else if not (input.eat("const") or input.eat("volatile")) {
      break
    }
  }

  name = input.eat_word() else fail unexpected(input, "a name")

  // These lead outward from the name.
  var steps = List<Step>()
  while stars.pop() is some(count) {
    while input.next().text is "[" | "(" { steps.push(@read_suffix(edit input)) }
    steps.grow_by(count, :pointer)
    if not stars.is_empty() { expect_token(edit input, ")") }
  }

  var declared = base
  for step in reverse steps {
    declared = match step {
      :pointer => @types.pointer_to(declared)
      :array(count) => @types.array_of(declared, count)
      :function => :unknown("a function pointer's size is unknown")
    }
  }

  (name, declared)
}

fn Headers.read_suffix(edit self, edit input: TokenReader) -> Step {
  start = input.at
  @pass_over(edit input)
  if input.at == start + 1 { fail Refusal { reason: "a bracket is never closed" } }
  if input.source.tokens[start].text == "(" {
    :function
  } else {
    :array(count_of(input.source.tokens[start + 1..input.at - 1]))
  }
}

fn count_of(expression: [Token]) -> Count {
  Count.known(constants.evaluate(expression)) catch e { Count.unknown(e.reason) }
}

fn expect_token(edit input: TokenReader, text: Str) {
  if not input.eat(text) { fail unexpected(input, "`{text}`") }
}

fn unexpected(input: TokenReader, expected: Str) -> Refusal {
  next = input.next()
  Refusal { reason: next.doubt?.reason() else "expected {expected}, and not `{next.text}`" }
}
