// Reads headers that are mostly nonsense: random scraps of C, and a sound header that's damaged.
import random { Rng }
import ./header_helpers { headers_of, word_machine }
import ./headers { Headers }
import ./model

const scraps: List<Text> = [
  "struct", "union", "enum", "typedef", "int", "char", "void", "const", "x", "t", "2", "sizeof",
  "*", "(", ")", "[", "]", ":", ",", ";", ";", "=", "'\n", "F(", "__attribute__", "int y;", "t z;",
]

// Returns random scraps of C, with braces that balance. Each record's tag goes in `tags`.
fn scrambled(edit rng: Rng, depth: Int, edit tags: List<Text>) -> Text {
  max_depth 8

  var text = ""
  for _ in 0..rng.below(7) {
    if depth == 0 or rng.chance(0.6) {
      text.add("{model.pick(edit rng, scraps)} ")
    } else if rng.chance(0.2) {
      text.add("\{ {scrambled(edit rng, depth - 1, edit tags)}} ")
    } else {
      tag = "r{tags.size}"
      tags.push(tag)
      text.add("struct {tag} \{ int m; {scrambled(edit rng, rng.below(depth), edit tags)}} {tag}; ")
    }
  }

  text
}

test "whatever surrounds a record, it's listed or named as left out, once" (seed: u64) {
  var rng = random.new(seed), tags = List<Text>()
  headers = headers_of(each("", "#define F(...) __VA_ARGS__\n") + scrambled(edit rng, 3, edit tags))
  named = headers.listed().map(it => "struct {it.name}") + headers.left_out.map(it => it.subject)
  expect tags.all(tag => named.count(it => it == "struct {tag}") == 1)
}

test "a damaged header is read or refused, and never panics" (changes: List<(u16, u8)>) {
  var text = copy (
    "#define F(a) a##1\n#define N (2+3)\n#if defined N && N\n"
      + `typedef struct a { union { int x[N]; } *u; int b:3, (*f)(); } t; /* c */ F(t) v = "s";`
      + "\n#endif\n"
  ).bytes
  for (position, byte) in changes.first_items(3) {
    text[Int(position) % text.size] = if byte < 128 { text[Int(byte) % text.size] } else { byte }
  }

  var headers = Headers.new(word_machine())
  headers.read("a.h", text) catch _ { return }
}
