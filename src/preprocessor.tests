import random { Rng }

// Returns what's read of a header whose lines are separated by `;`, or the mistake in it.
fn read(header: Str) -> Text {
  var macros = Macros.new()
  (output, _) = preprocess(header.replace(";", "\n"), edit macros) catch e {
    return "{e.line}: {e.message}"
  }

  output.map(token => token.text).join(" ")
}

test "a macro holds from its definition until it's undefined or defined again" {
  expect read("N;#define N 1;N;  # define N \\;2;N;#undef N;N;#undef N") == "N 1 2 N"
}

test "an unused macro never matters" {
  expect read("#define A {each("\{", "'", "\"/*\"", "#pragma", "A A", "1/0", "é")};#define B(x;a")
    == "a"
}

test "includes and empty directives give no tokens" {
  expect read("#;#include <sys/types.h>;#include \"it's.h\";a") == "a"
}

test "conditions may use `defined`, and an unknown name is 0" {
  condition = each("defined A", "defined(A) && !defined B", "A * 2 == 8", "!vax", "!__STDC__", "!F")
  expect read("#define A 2+3;#define F(x) 1;#if {condition};yes;#else;no;#endif") == "yes"
}

test "nothing matters in a part that isn't read, except its conditionals and comments" {
  expect read("#if 0;#pragma x;#define a b;#if 1/0;#else;don't };#endif;/*;#endif;*/;#endif X;a")
    == "a"
  expect read("#if 1;a;#elif 1/0;b;#else X;#error;#endif") == "a"
}

test "mistakes" {
  unworkable = "has a condition that can't be worked out"
  expect read("a;#pragma pack(1)") == "2: `#pragma` isn't a directive that relic follows"
  expect read("#if _Pragma;#endif") == "1: `_Pragma` isn't an operator that relic follows"
  expect read("#ifdef _Pragma;#elif defined _Pragma;#endif;\"_Pragma\"") == "\"_Pragma\""
  expect read("# 1 \"a.h\"") == "1: `#1` isn't a directive that relic follows"
  expect read("#if 0;#elif 1/0;#endif") == "2: `#elif` {unworkable}: 1 / 0 has no value in 64 bits"
  expect read("#define F(x) x;#if F(1);#endif")
    == "2: `#if` {unworkable}: F is a macro with parameters"
  condition = each("", "G(1)", "sizeof(int) == 2", "defined", "defined(A", "defined 3", "'a'")
  expect read("#if {condition};#endif").starts_with("1: `#if` {unworkable}")

  expect read("#if 1;#if 0;#endif") == "1: this conditional has no `#endif`"
  expect read("#if 0;#if 1;#else;#else;#endif;#endif") == "4: `#else` comes after an `#else`"
  expect read("#if 1;#else;#elif 1;#endif") == "3: `#elif` comes after an `#else`"
  for name in ["elif", "else", "endif"] { expect read("a;#{name}") == "2: `#{name}` has no `#if`" }
  for name in ["define", "undef", "ifdef", "ifndef"] {
    expect read("#{name} 3") == "1: `#{name}` needs a macro's name"
  }
}

// Returns random nested conditionals, and the words in the branches that they take.
fn random_part(edit rng: Rng, depth: Int) -> (Text, List<Text>) {
  max_depth 8

  word = "w{rng.below(1000)}"
  var text = "{word};", words: List<Text> = [word], is_decided = false
  if depth == 0 { return (text, words) }

  branches = rng.between(1, 4)
  for branch in 0..branches {
    var holds = rng.chance(0.4)
    if branch == 0 {
      text.add(
        [["#if 0;", "#ifdef U;", "#ifndef D;"], ["#if D;", "#ifdef D;", "#ifndef U;"]][Int(
          holds
        )][rng.below(3)]
      )
    } else if branch == branches - 1 and rng.chance(0.5) {
      text.add("#else;")
      holds = true
    } else {
      text.add("#elif {Int(holds)};")
    }

    (inner, inner_words) = random_part(edit rng, rng.below(depth))
    text.add(inner)
    if holds and not is_decided { words.append(inner_words) }
    is_decided = is_decided or holds
  }

  ("{text}#endif;{word};", words + [word])
}

test "nested conditionals each read just their first branch that holds" (seed: u64) {
  var rng = random.new(seed)
  (text, words) = random_part(edit rng, 4)
  expect read("#define D 1;{text}") == words.join(" ")
}
