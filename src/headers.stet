// Reads the records in the machine's own headers. Each record's braces are either read here, or
// passed over by `pass_over`, and both ways end with it being listed or named as left out.
import scan
import ./constants { max_nesting }
import ./declarations { Catalog, Checked, Draft, Refusal, is_name, is_type_word }
import ./machine { Machine }
import ./macros { Macros }
import ./preprocessor
import ./record { Kind, Record, RecordId }
import ./source { Heading, Source }
import ./types { Count, Tag, Type, Types }

// `cause` is the line that the reason is about.
pub data LeftOut { file: Text, line: Int, subject: Text, reason: Text, cause: Int }

// A record to predict, and the name to print it under, such as `tab[0]`. That isn't the record's
// own name, since `tab[6]` and `tab[2][3]` have to stay the same in a repeated declaration.
pub data Listed { id: RecordId, name: Text }

pub type Headers {
  macros: Macros,
  types: Types,
  pub readonly listed: List<Listed> = [],  // in the order of their closing braces
  pub readonly left_out: List<LeftOut> = [],

  // Equal records share an id, so that those that hold them are equal too.
  ids: Map<Record, RecordId> = Map(),

  // The records that an equal one would repeat, with whether each has a tag, and its subscripts.
  declared: Set<(RecordId, Bool, Int)> = Set(),

  // The header that's being read.
  file: Text = "",
  source: Source,
  is_in_record: Bool = false,
}

pub fn Headers.new(machine: Machine) -> Headers {
  Headers {
    macros: Macros.new(),
    types: Types { machine, catalog: Catalog.new() },
    source: Source.new([], []) catch _ { panic("no braces are out of balance") },
  }
}

// These are apart from the notebook's, and have their own ids.
pub fn Headers.records(self) -> [Record] { @types.catalog.records }

// Reads the next header. It only fails with a Mistake, after which nothing should be predicted.
pub fn Headers.read(edit self, file: Str, contents: [u8]) {
  @file = file
  (tokens, includes) = preprocessor.preprocess(contents, edit @macros)
  for token in tokens {
    if token.doubt is some(doubt) and doubt is :long_macro(_) {
      @leave_out("any record in {token.text}", token.line, doubt.reason(), token.line)
    }
  }

  @source = Source.new(tokens, includes)
  while not @source.is_at_end() {
    word = @source.next().text
    if word is "typedef" | "struct" | "union" or is_type_word(word) {
      @read_declaration() catch TooDeep(_) { panic("the outermost record isn't inside any") }
    } else {
      @pass_over()
    }
  }
}

// Reads a declaration's type, and if it's a typedef, the names that it defines. It stops at
// anything that it can't read, and leaves that to be passed over.
fn Headers.read_declaration(edit self) {
  @source.doubt = none
  (base, is_typedef) = @read_specifiers()
  if not is_typedef { return }
  loop {
    (name, declared) = @read_declarator(base) catch _ { return }
    is_readable = @source.next().text is "," | ";"
    @types.define_name(
      name,
      if @source.doubt is some(doubt) {
        :unknown(doubt.reason())
      } else if is_readable {
        declared
      } else {
        :unknown("the typedef of {name} can't be read")
      },
    )

    if not @source.eat(",") { return }
  }
}

fn Headers.pass_over(edit self) {
  for heading in @source.pass_over() {
    reason = "it's inside a part that's passed over"
    @leave_out(title(heading), heading.line, reason, heading.line)
  }
}

fn Headers.leave_out(edit self, subject: Str, line: Int, reason: Str, cause: Int) {
  @left_out.push(LeftOut { file: @file, line, subject, reason, cause })
}

fn title(heading: Heading) -> Text {
  if heading.name is some(name) { "{heading.kind.name} {name}" } else { "a {heading.kind.name}" }
}

// Reads a record from its keyword to its closing brace, and returns its type.
fn Headers.read_record(edit self, heading: Heading) -> Type {
  max_depth max_nesting

  outer_doubt = @source.doubt.take()
  is_inner = replace(edit @is_in_record, true)
  tag = if heading.is_tagged { heading.name } else { none }
  if tag is some(name) {
    _ = @types.tags.get_or_insert(name, Tag { kind: heading.kind })
  }

  @source.enter(heading)
  meaning = Type.element(:record(@list(heading, is_inner))) catch e {
    reason = match e {
      Refusal(refusal) => refusal.reason
      TooDeep(_) => "records are nested too deeply"
    }

    is_in_body = heading.body < @source.at < heading.close
    cause = if is_in_body { @source.next().line } else { heading.line }
    @leave_out(title(heading), heading.line, reason, cause)
    Type.unsized("it holds {title(heading)}, which is left out")
  }

  // The records inside one that's left out may still be sound.
  while @source.at < heading.close {
    inner = @source.heading() else {
      @pass_over()
      continue
    }

    _ = @read_record(inner) catch TooDeep(_) { @pass_over() }
  }

  _ = @source.advance()
  @source.doubt = outer_doubt
  @is_in_record = is_inner
  name = tag else return meaning
  @types.define_tag(heading.kind, name, meaning)
  :tagged(heading.kind, name)
}

// Reads a record's members, and lists it unless it repeats an earlier record.
fn Headers.list(edit self, heading: Heading, is_inner: Bool) -> RecordId {
  (listed_before, records_before) = (@listed.size, @records().size)
  checked = @read_members(heading)
  name = copy checked.record.name
  known = @ids.get(checked.record)
  if known is some(id)
      and @declared.has((id, heading.is_tagged, heading.subscripts))
      and (heading.is_tagged or not is_inner) {
    // The records without tags inside it are repeats too.
    inside = @listed.split_off(listed_before)
    @listed.append(inside.filter(inner => inner.id >= records_before))
    return id
  }

  if heading.is_tagged and @types.tags[name].meaning is not none {
    fail Refusal { reason: "there's already a record called {name}" }
  }

  id = known else @types.catalog.add(checked)
  @ids[@records()[id]] = id
  if heading.is_tagged or not is_inner {
    @declared.add((id, heading.is_tagged, heading.subscripts))
  }

  @listed.push(Listed { id, name: name + "[0]".repeat(heading.subscripts) })
  id
}

// Reads up to the closing brace, or fails at the first thing that rules the record out.
fn Headers.read_members(edit self, heading: Heading) -> Checked {
  if @source.doubt_around(heading) is some(doubt) { fail Refusal { reason: doubt.reason() } }
  name = heading.name else fail Refusal { reason: "it has no tag, and no name is declared with it" }
  check_name(name)
  var draft = Draft.new(heading.kind, name)
  while @source.at < heading.close {
    (base, is_typedef) = @read_specifiers()
    if is_typedef { fail Refusal { reason: "a member can't be a typedef" } }
    loop {
      @read_member(base, edit draft) catch e {
        fail Refusal { reason: @source.doubt?.reason() else e.reason }
      }

      if @source.doubt is some(doubt) { fail Refusal { reason: doubt.reason() } }
      if not @source.eat(",") { break }
    }

    @expect_token(";")
  }

  if @source.doubt is some(doubt) { fail Refusal { reason: doubt.reason() } }
  draft.finish()
}

fn Headers.read_member(edit self, base: Type, edit draft: Draft) {
  if @source.word_before_colon() is some(word) { declarations.check_word_before_colon(word) }
  (name, declared) = if @source.next().text == ":" { ("", base) } else { @read_declarator(base) }
  member = if @source.eat(":") {
    start = @source.at
    while @source.next().text is not "," | ";" | "}" { @pass_over() }
    @types.bit_field(declared, @count(start, @source.at), name != "")
  } else {
    @types.member(declared)
  }

  if name != "" { check_name(name) }
  draft.add(name, member, @types.catalog)
}

fn check_name(word: Str) {
  if not is_name(word) { fail Refusal { reason: "expected a name, and not `{word}`" } }
}

// Reads the type that a declaration begins with, and whether it says `typedef`.
fn Headers.read_specifiers(edit self) -> (Type, Bool) {
  var words = List<Text>(), named = List<Type>(), is_typedef = false
  loop {
    word = copy @source.next().text
    has_type = not (words.is_empty() and named.is_empty())

    // For a compiler without `void`, headers say `typedef int void`.
    is_basic =
      is_type_word(word) and not (word == "void" and (has_type or @types.typedefs.has(word)))
    if word is "struct" | "union" | "enum" {
      named.push(@read_tagged())
    } else if word is "const" | "volatile" | "typedef" {
      if @source.advance() == "typedef" { is_typedef = true }
    } else if is_basic {
      words.push(@source.advance())
    } else if not has_type and @source.eat_word() is some(name) {
      named.push(@types.typedefs.get(name) else :unknown("the type name {name} is unknown"))
    } else {
      return (combined(words, named), is_typedef)
    }
  }
}

// Returns the type that some words of basic types, and some other types, make together.
fn combined(words: [Text], named: [Type]) -> Type {
  if named.first_where(it => it is :unknown(_)) is some(unknown) { return unknown }
  if named is [only] and words.is_empty() { return only }
  if named.is_empty() and basic_type(words.join(" ")) is some(basic) { return basic }
  :unknown("expected a basic type, a record or a typedef name")
}

fn basic_type(spelling: Str) -> Type? {
  var input = scan.new(spelling)
  words = declarations.read_type_words(edit input)
  if words == "void" { :void } else { :element(:scalar(try declarations.scalar_named(words))) }
}

// Reads a type that begins with `struct`, `union` or `enum`.
fn Headers.read_tagged(edit self) -> Type {
  if @source.heading() is some(heading) { return @read_record(heading) }
  keyword = @source.advance()
  tag = @source.eat_word() else ""
  kind = Kind.from_name(keyword) else {
    if @source.next().text == "\{" { @pass_over() }
    return :unknown("an enum's size is unknown")
  }

  if is_name(tag) { :tagged(kind, tag) } else { :unknown("expected a name after `{keyword}`") }
}

type Step = pointer | array(Count) | function

// Reads a name with the stars and brackets around it, and returns it with its type.
fn Headers.read_declarator(edit self, base: Type) -> (Text, Type) {
  var stars: List<Int> = [0]  // for each parenthesis that's open, and the outside
  loop {
    if @source.eat("*") {
      stars[stars.size - 1] += 1
    } else if @source.eat("(") {
      stars.push(0)
    } else if not (@source.eat("const") or @source.eat("volatile")) {
      break
    }
  }

  name = @source.eat_word() else fail @unexpected("a name")

  // These lead outward from the name.
  var steps = List<Step>()
  while stars.pop() is some(count) {
    while @source.next().text is "[" | "(" { steps.push(@read_suffix()) }
    steps.grow_by(count, :pointer)
    if not stars.is_empty() { @expect_token(")") }
  }

  var declared = base
  for step in reverse steps {
    declared = match step {
      :pointer => @types.pointer_to(declared)
      :array(count) => @types.array_of(declared, count)
      :function => :unknown("a function pointer's size is unknown")
    }
  }

  (name, declared)
}

fn Headers.read_suffix(edit self) -> Step {
  start = @source.at
  @pass_over()
  if @source.at == start + 1 { fail Refusal { reason: "a bracket is never closed" } }
  if @source.tokens[start].text == "(" {
    :function
  } else {
    :array(@count(start + 1, @source.at - 1))
  }
}

fn Headers.count(self, from: Size, to: Size) -> Count {
  Count.known(constants.evaluate(@source.tokens[from..to])) catch e { Count.unknown(e.reason) }
}

fn Headers.expect_token(edit self, text: Str) {
  if not @source.eat(text) { fail @unexpected("`{text}`") }
}

fn Headers.unexpected(self, expected: Str) -> Refusal {
  next = @source.next()
  Refusal { reason: next.doubt?.reason() else "expected {expected}, and not `{next.text}`" }
}
