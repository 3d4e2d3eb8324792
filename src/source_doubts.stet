// Finds the doubts in a record's declaration, apart from those on its members' tokens.
//
//   __packed typedef  struct tag {  int a, b;  } *first  [2], second;
//   front             heading       members    ending    variables
//
// An `#include` counts from the keyword, or a modifier just before it, to the end of the variables.
// An extension at the front is carried forward to the heading's brace. The heading and the ending
// may have no extension and no token in doubt, and each has to have the usual form. Among the
// variables, only an extension matters.
part of source

// Other compilers take these where a variable's name could be, and change the layout.
const extensions: List<Text> = [
  "__attribute__", "__attribute", "__declspec", "_Packed", "__packed", "__aligned",
]

// Returns what rules a record out, whatever its members are. The order here decides which of
// several doubts is reported.
pub fn Source.doubt_around(self, it: Heading) -> Doubt? {
  (start, end) = @extent(it)
  heading = @tokens[it.keyword..it.body]
  ending = @tokens[it.close..=it.declared]
  variables = @tokens[it.declared..end]
  @include_between(start, end)
    else first_doubt(heading)
    else first_doubt(ending)
    else @odd_form(it)
    else first_extension(variables)
}

// Returns the positions of a declaration's first token, and of the one that ends its variables.
fn Source.extent(self, it: Heading) -> (Size, Size) {
  var start = it.keyword, end = it.declared
  while start > 0 and modifiers.has(@tokens[start - 1].text) { start -= 1 }
  while @tokens[end].text is not ";" | "=" | "\{" | "}" | "" { end += 1 }
  (start, end)
}

fn Source.include_between(self, start: Size, end: Size) -> Doubt? {
  line = try @includes.get(@includes.partition_point(it => it < @tokens[start].line))
  if line < @tokens[end].line { :include(line) } else { none }
}

// An unknown word next to a brace, as in `struct PACKED tag {` or `} PACKED v;`, may be a macro
// for an extension.
fn Source.odd_form(self, it: Heading) -> Doubt? {
  if it.body > it.keyword + 3 { return :odd_heading }
  first = @tokens[it.declared]
  is_usual = first.text == ";" or (first.is_word() and not @tokens[it.declared + 1].is_word())
  if is_usual { none } else { :odd_ending }
}

// An extension bears on the rest of its declaration, so it puts in doubt any `typedef` there, and
// the first opening brace.
fn carry_extensions_forward(edit tokens: [Token], ends: [Size]) {
  var at = 0
  while tokens[at..].find_where(is_extension) is some(distance) {
    at += distance
    doubt = Frozen.of(Doubt.extension(tokens[at].text))
    while tokens[at].text is not ";" | "\{" | "}" | "" {
      at = ends[at]
      if tokens[at].text is "typedef" | "\{" { tokens[at].doubt = doubt }
    }
  }
}

fn first_doubt(tokens: [Token]) -> Doubt? {
  token = try tokens.first_where(is_suspect)
  if is_extension(token) { :extension(token.text) } else { try token.doubt }
}

fn first_extension(tokens: [Token]) -> Doubt? {
  :extension((try tokens.first_where(is_extension)).text)
}

fn is_suspect(token: Token) -> Bool { is_extension(token) or token.doubt is not none }

fn is_extension(token: Token) -> Bool { extensions.has(token.text) }
