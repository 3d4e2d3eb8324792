// Tries an `#include`, an extension and a `_Pragma` between every two words of some headers.
import random { Rng }
import ./header_helpers { headers_of, listed_names }
import ./headers { Headers }
import ./tokens

const extensions: List<Text> = [
  "__packed",
  "_Packed EXTERN",
  "EXTERN __aligned(8)",
  "__attribute((packed))",
  "__declspec(align(16)) API(1)",
  "__attribute__((aligned(sizeof(struct \{ long x; }))))",
]

// The positions of a declaration's first word, and of the `;` or `=` that it runs up to.
data Span { tag: Text, first: Int, last: Int }

// A random header, word by word. Its records only point to each other, so each can be left out
// alone. They're in `spans` in the order of their closing braces.
type Sketch { rng: Rng, words: List<Text> = [], spans: List<Span> = [] }

fn Sketch.new(seed: u64) -> Sketch {
  var sketch = Sketch { rng: random.new(seed) }
  for _ in 0..3 {
    sketch.add_one_of([
      "",
      "int t [ ] = \{ 1 , 2 } ;",
      "f ( a ) int a ; \{ g ( ) ; }",
      "int g ( int a ) \{ }",
      "enum e \{ a , b } ;",
      "typedef long n ;",
    ])
    sketch.declare(["", "typedef", "static", "extern const"], [";", "= \{ 0 , 0 } ;", "= 0 ;"], 2)
  }

  sketch
}

fn Sketch.add_one_of(edit self, choices: [Str]) {
  for word in choices[@rng.below(choices.size)].words() { @words.push(word) }
}

fn Sketch.declare(edit self, fronts: [Str], endings: [Str], depth: Int) {
  max_depth 8

  first = @words.size
  tag = "r{first}"
  @add_one_of(fronts)
  @add_one_of(["struct {tag} \{ int m ;", "union {tag} \{ char m [ 2 ] , * n ;"])
  for _ in 0..@rng.below(depth + 1) { @declare(["", "const"], [";"], depth - 1) }
  @add_one_of(["} * p{tag}", "} * p{tag} [ 2 ] , * q{tag}", "} ( * p{tag} )"])
  @spans.push(Span { tag, first, last: @words.size })
  @add_one_of(endings)
}

// Reads the header, with some more text before the word at `at`.
fn Sketch.read_with(self, extra: Str, at: Int) -> Headers {
  headers_of("{@words[..at].join(" ")} {extra} {@words[at..].join(" ")}")
}

test "an #include leaves out just the records whose declarations it's in" {
  sketch = Sketch.new(u64(each(0..20)))
  for at in 0..=sketch.words.size {
    headers = sketch.read_with("\n#include <m.h>\n", at)
    sound = sketch.spans.filter(it => not (it.first < at <= it.last))
    expect listed_names(headers) == sound.map(it => it.tag)
    expect headers.left_out.size == sketch.spans.size - sound.size
    expect headers.left_out.all(it => it.reason.contains("`#include` on line 2"))

    skipped = sketch.read_with("\n#if 0\n#include <m.h>\n#endif\n", at)
    expect listed_names(skipped) == sketch.spans.map(it => it.tag) and skipped.left_out == []
  }
}

test "no record is listed with an extension in its declaration, and the others all are" {
  sketch = Sketch.new(u64(each(0..6)))
  extension = each(extensions)
  for at in 0..=sketch.words.size {
    listed = listed_names(sketch.read_with(extension, at))
    touched = sketch.spans.filter(it => it.first <= at <= it.last)
    if touched.first() is some(innermost) { expect not listed.has(innermost.tag) }

    // A record that points to that one, or is inside the same declaration, may still be sound.
    apart =
      sketch.spans.filter(it => not touched.any(outer => outer.first <= it.first < outer.last))
    expect apart.all(it => listed.has(it.tag))
  }
}

test "an extension anywhere in a typedef leaves out what uses its name, and nothing else" {
  words = each(
    `typedef int t ;`,
    `const long typedef * u , t [ 2 ] ;`,
    `EXTERN typedef struct { int x ; } t ;`,
    `typedef struct other t ;`,
  )
    .words()
    .list()
  at = each(0..words.size)
  typedef = "{words[..at].join(" ")} {each(extensions)} {words[at..].join(" ")}"
  users = `typedef int n; struct a { t x; }; struct b { n x; };`
  headers = headers_of("struct other \{ int x; }; {typedef} {users}")
  expect headers.left_out.any(it => it.subject == "struct a")
  expect listed_names(headers) == ["other", "b"]
}

test "a _Pragma is a mistake just where a #pragma is" {
  sketch = Sketch.new(u64(each(0..3)))
  macros = "\n#define PACK _Pragma(\"pack(1)\")\n#define DO(x) _Pragma(#x)\n"
  pragma = each("#pragma pack(1)", `_Pragma("pack(1)")`, "PACK", "DO(pack(1))")
  for at in 0..=sketch.words.size {
    expect sketch.read_with("{macros}{pragma}\n", at) fails tokens.Mistake { line: 4, .. }
    skipped = sketch.read_with("{macros}#if 0\n{pragma}\n#endif\n", at)
    expect listed_names(skipped) == sketch.spans.map(it => it.tag)
  }
}
