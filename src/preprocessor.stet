// Carries out a header's directives.
import ./constants
import ./macros { Context, Macros }
import ./tokens { Mistake, Token }

// Whether a conditional is in the branch that it takes, or that one is still to come or is over.
// One that's inside a part that isn't read takes no branch.
type Progress = reading | searching | finished

type Conditional { line: Int, progress: Progress, has_else: Bool = false }

// Returns the tokens of the parts that are read, with their macros replaced, and the line of each
// `#include` there. The macros carry on from one header to the next.
pub fn preprocess(header: [u8], edit macros: Macros) -> (List<Token>, List<Int>) {
  var output = List<Token>(), unexpanded = List<Token>(), open = List<Conditional>()
  var includes = List<Int>()
  for line in take tokens.lines(header) {
    is_read = open.last()?.progress is none | some(:reading)
    if line[0].text != "#" {
      if is_read { unexpanded.append(line) }
      continue
    }

    [hash, word, ..] = line else continue  // The first compilers need a lone `#` to run the others.
    directive = Directive { line: hash.line, name: word.text, rest: line[2..] }
    match directive.name {
      "if" | "ifdef" | "ifndef" => open.push(Conditional {
        line: directive.line,
        progress: if is_read { directive.progress(macros) } else { :finished },
      })
      "elif" | "else" => {
        edit last = open.last() else fail directive.mistake("has no `#if`")
        if last.has_else { fail directive.mistake("comes after an `#else`") }
        last.has_else = directive.name == "else"
        last.progress = if last.progress is :searching {
          directive.progress(macros)
        } else {
          :finished
        }
      }
      "endif" => _ = open.pop() else fail directive.mistake("has no `#if`")
      "define" | "undef" if is_read => {
        expand(replace(edit unexpanded, []), macros, :declarations, edit output)
        name = directive.macro_name()
        if directive.name == "undef" {
          macros.undefine(name)
        } else {
          macros.define(name, directive.rest[1..])
        }
      }
      "include" => if is_read { includes.push(directive.line) }
      else => if is_read {
        fail directive.mistake("isn't a directive that relic follows")
      }
    }
  }

  if open.last() is some(last) {
    fail Mistake { line: last.line, message: "this conditional has no `#endif`" }
  }

  expand(unexpanded, macros, :declarations, edit output)
  (output, includes)
}

// Replaces the macros in tokens that are read. Only then can a `_Pragma` be told from an unused
// one.
fn expand(source: [Token], macros: Macros, context: Context, edit output: List<Token>) {
  start = output.size
  macros.expand(source, context, edit output)
  if output[start..].first_where(it => it.text == "_Pragma") is some(pragma) {
    fail Mistake { line: pragma.line, message: "`_Pragma` isn't an operator that relic follows" }
  }
}

type Directive { line: Int, name: Str, rest: [Token] }

fn Directive.mistake(self, complaint: Str) -> Mistake {
  Mistake { line: @line, message: "`#{@name}` {complaint}" }
}

fn Directive.macro_name(self) -> Text {
  if @rest.first() is some(name) and name.is_word() { return name.text }
  fail @mistake("needs a macro's name")
}

// Tests the branch that this directive begins.
fn Directive.progress(self, macros: Macros) -> Progress {
  is_taken = match @name {
    "ifdef" => macros.has(@macro_name())
    "ifndef" => not macros.has(@macro_name())
    "else" => true
    else => @condition(macros) != 0
  }

  if is_taken { :reading } else { :searching }
}

fn Directive.condition(self, macros: Macros) -> Int {
  var expanded = List<Token>()
  expand(@rest, macros, :condition, edit expanded)
  for edit token in expanded {
    if token.is_word() and token.text is not "defined" | "sizeof" { token.text = "0" }
  }

  constants.evaluate(expanded) catch e {
    fail @mistake("has a condition that can't be worked out: {e.reason}")
  }
}
