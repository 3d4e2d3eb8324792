// Defines a macro for each line but the last, and expands that. A token in doubt is marked by `?`.
fn expanded(text: Str, context: Context = :declarations) -> Text {
  lines = tokens.lines(text)
  var macros = Macros.new()
  for line in lines[..lines.size - 1] { macros.define(line[0].text, line[1..]) }
  var output = List<Token>()
  macros.expand(lines[lines.size - 1], context, edit output)
  expect output.all(token => token.line == lines.size)
  output.map(token => if token.doubt is none { token.text } else { "{token.text}?" }).join(" ")
}

test "a macro is replaced as text, by the macros that there are when it's used" {
  expect expanded("N 2+3\nN*2") == "2 + 3 * 2"
  expect expanded("A B B\nB (1)\nB (2)\nE\nA E AB \"A\"") == "( 2 ) ( 2 ) AB \"A\""
}

test "a macro isn't replaced inside its own text" {
  expect expanded("A A+B\nB A\nA B A") == "A + A A + B A + A"
  expect expanded("F(x) x(x)\nF(F)") == "F? F? (? F? )?"
}

test "a macro with parameters puts its name and all its text in doubt" {
  expect expanded("N 3\nF(x, y) y N x\na F((1, 2), N) b") == "a F? 3? 3? (? 1? ,? 2? )? b"
  expect expanded("F()\nG F\nG() a") == "F? a"
  expect expanded("F(x) x##_t\nF(dev)") == "F? dev_t?"
  expect expanded("F(x, ...) __VA_ARGS__\nF(1, 2, 3)") == "F? 2? ,? 3?"
}

test "without brackets, such a macro's name is an ordinary word" {
  expect expanded("major(x) x\nint major;") == "int major ;"
}

test "a call that's never closed swallows nothing" {
  expect expanded("F(x) x\nF(a; b") == "F? ( a ; b"
  expect expanded("F(x) x\nG F(a;\nG b") == "F? ( a ; b"
}

test "`defined` takes a name as it's written" {
  expect expanded("A B\nH defined(A)\ndefined A defined(B) H", :condition) == "1 0 1"
  expect expanded("A B\ndefined A") == "defined B"
}

test "a macro with too much text is dropped, and the rest is still read" {
  doubling = List.filled_by(40, i => "A{i + 1} A{i} A{i}\n").join("")
  expect expanded("{doubling}A1 A40 A1") == "A0 A0 A40? A0 A0"
}
