import random
import ./model

// Shows each token with its line's number.
fn shown(header: [u8]) -> List<Text> {
  lines(header).map(tokens => tokens.map(token => "{token.line}:{token.text}").join(" "))
}

test "words, numbers and operators" {
  expect shown("\u{feff}a$b[0x1F<<2]\u{c}<=\u{0}-3")
    == ["1:a$b 1:[ 1:0x1F 1:<< 1:2 1:] 1:<= 1:- 1:3"]
  expect lines("a _b 3 'c' +")[0].map(it => it.is_word()) == [true, true, false, false, false]
  expect lines("f(x) g (x) h/**/(")[0].filter(it => it.text == "(").map(it => it.follows_space)
    == [false, true, true]
}

test "a backslash or a comment continues a line, however lines end" {
  ending = each("\n", "\r\n", "\r")
  header = "a b\\\nc \\\n\\\nd\n\ne /* f\n */ g // h \\\n i\nj\\\\\n\nk"
  expect shown(header.replace("\n", ending)) == ["1:a 1:bc 4:d", "6:e 7:g", "9:j 9:\\", "11:k"]
}

test "quotes hide braces and comments, but only to the end of their line" {
  expect shown(`"a\"/*{" '}' '\\' x`) == [`1:"a\"/*{" 1:'}' 1:'\\' 1:x`]
  expect shown("don't /* a\nb */ c\n'd'") == ["1:don 1:' 1:t 2:c", "3:'d'"]
}

test "a comment may hold any bytes" (inside: List<u8>) {
  if ["*/", "*\\", "*??/"].any(it => inside.contains(it)) { return }  // These would end it.
  header = concat(["a/* /* ' \" ", [0xff, 0], inside, " */b"])
  expect lines(header).map(tokens => tokens.map(it => it.text)) == [["a", "b"]]
}

test "a comment that never ends is reported where it began" {
  expect lines("a\n{each("/* b\nc", "/*/", "/*")}") fails Mistake {
    line: 2,
    message: "this comment never ends",
  }
}

// These are from section 2.2.1.1 of the ANSI standard.
const spellings: List<(Text, Text)> = [
  ("#", "??="),
  ("[", "??("),
  ("\\", "??/"),
  ("]", "??)"),
  ("^", "??'"),
  ("\{", "??<"),
  ("|", "??!"),
  ("}", "??>"),
  ("~", "??-"),
]

const others: List<Text> = ["?", "??", "a", " ", "\n", "\r\n", "\r", "\"", "'", "/", "*", "=", "é"]

// Everything else that's read of a header comes from these lines.
test "a header has the same lines whether or not it's spelled with trigraphs" (seed: u64) {
  var rng = random.new(seed), plain = "", spelled = ""
  for _ in 0..rng.below(60) {
    other = model.pick(edit rng, others)
    (char, trigraph) = if rng.chance(0.4) {
      model.pick(edit rng, spellings)
    } else {
      (other, other)
    }

    plain.add(char)
    spelled.add(if rng.chance(0.7) { trigraph } else { char })
  }

  expect lines("{spelled} */") == lines("{plain} */")
}

test "just nine trigraphs are read, before lines are joined" {
  byte = u8(each(0..256))
  if spellings.all(it => it.1[2] != byte) {
    expect shown(concat(["??", [byte]]))[0].starts_with("1:? 1:?")
  }

  expect shown("???= ?\\\n?= a??/\nb ??") == ["1:? 1:# 1:? 2:? 2:= 2:ab 3:? 3:?"]
}
