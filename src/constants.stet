// Works out C's integer expressions, for a header's lengths, widths and conditions. The arithmetic
// is exact, and anything that doesn't fit in 64 bits is refused.
import ./tokens { Token }

// Headers may nest their expressions, and their records, this deep.
pub const max_nesting = 750

pub data Unworkable { reason: Text }

type Reader { tokens: [Token], at: Size = 0, has_unsigned: Bool }

// The tokens' macros have already been replaced.
pub fn evaluate(tokens: [Token]) -> Int {
  for token in tokens {
    if token.doubt is some(doubt) { fail Unworkable { reason: doubt.reason() } }
  }

  has_unsigned = tokens.any(it => it.text[0].is_digit() and it.text.lower_ascii().has('u'))
  var reader = Reader { tokens, has_unsigned }
  value = reader.read_choice(true) catch TooDeep(_) {
    fail Unworkable { reason: "the expression is nested too deeply" }
  }

  if reader.at < tokens.size { fail reader.unexpected() }
  value
}

// Reads `a ? b : c`, or anything that binds more tightly. A part that C wouldn't run, such as the
// right of `0 && 1 / 0`, isn't live. It has to be well formed, but its value means nothing.
fn Reader.read_choice(edit self, is_live: Bool) -> Int {
  max_depth max_nesting

  condition = @read_operations(is_live)
  if not @eat("?") { return condition }
  if_true = @read_choice(is_live and condition != 0)
  if not @eat(":") { fail @unexpected() }
  if_false = @read_choice(is_live and condition == 0)
  if condition != 0 { if_true } else { if_false }
}

// An operator that's waiting for its right operand.
type Operation { left: Int, operator: Text, is_live: Bool }

// Reads operands that are joined by operators.
fn Reader.read_operations(edit self, is_live: Bool) -> Int {
  var waiting = List<Operation>(), is_next_live = is_live
  loop {
    var value = @read_operand(is_next_live)
    operator = copy @next()
    while waiting.last() is some(last) and precedence(last.operator) >= precedence(operator) {
      if last.is_live { value = @apply(last.operator, last.left, value) }
      is_next_live = last.is_live
      _ = waiting.pop()
    }

    if precedence(operator) == 0 { return value }
    @at += 1
    waiting.push(Operation { left: value, operator, is_live: is_next_live })
    if (operator == "&&" and value == 0) or (operator == "||" and value != 0) {
      is_next_live = false
    }
  }
}

fn Reader.read_operand(edit self, is_live: Bool) -> Int {
  max_depth max_nesting

  if @eat("(") {
    value = @read_choice(is_live)
    if not @eat(")") { fail @unexpected() }
    return value
  }

  for (sign, left, operator) in [("+", 0, "+"), ("-", 0, "-"), ("~", -1, "^"), ("!", 0, "==")] {
    if not @eat(sign) { continue }
    right = @read_operand(is_live)
    return if is_live { @apply(operator, left, right) } else { right }
  }

  value = number(@next()) else fail @unexpected()
  @at += 1
  value
}

table precedence(operator: Str) -> Int {
  "*" or "/" or "%"          => 10
  "+" or "-"                 => 9
  "<<" or ">>"               => 8
  "<" or ">" or "<=" or ">=" => 7
  "==" or "!="               => 6
  "&"                        => 5
  "^"                        => 4
  "|"                        => 3
  "&&"                       => 2
  "||"                       => 1
  else                       => 0
}

fn Reader.apply(self, operator: Str, left: Int, right: Int) -> Int {
  value = result_of(operator, left, right)
    else fail Unworkable { reason: "{left} {operator} {right} has no value in 64 bits" }

  // What `-1 < 1u` or `~0u` comes to depends on the compiler.
  if @has_unsigned and value < 0 {
    fail Unworkable { reason: "the expression mixes negative and unsigned numbers" }
  }

  value
}

fn result_of(operator: Str, a: Int, b: Int) -> Int? {
  match operator {
    "*" => a.checked_mul(b)
    "/" => a.checked_div(b)
    "%" => a - b * try a.checked_div(b)
    "+" => a.checked_add(b)
    "-" => a.checked_sub(b)
    "<<" => if 0 <= b < 64 { Int.of(i128(a) * (i128(1) << b)) } else { none }
    ">>" => if 0 <= b < 64 { a >> b } else { none }
    "<" => Int(a < b)
    ">" => Int(a > b)
    "<=" => Int(a <= b)
    ">=" => Int(a >= b)
    "==" => Int(a == b)
    "!=" => Int(a != b)
    "&" => a & b
    "^" => a ^ b
    "|" => a | b
    "&&" => Int(a != 0 and b != 0)
    "||" => Int(a != 0 or b != 0)
    else => panic("only an operator has a precedence")
  }
}

fn number(text: Str) -> Int? {
  lower = text.lower_ascii()
  suffix = ["ull", "llu", "ul", "lu", "ll", "u", "l"].first_where(it => lower.ends_with(it)) else ""
  digits = lower.trim_suffix(suffix)
  if digits.strip_prefix("0x") is some(hex) { return hex.parse_digits(16) }
  digits.parse_digits(if digits.starts_with("0") { 8 } else { 10 })
}

fn Reader.next(self) -> Str {
  if @at < @tokens.size { @tokens[@at].text } else { "" }
}

fn Reader.eat(edit self, text: Str) -> Bool {
  if @next() != text { return false }
  @at += 1
  true
}

fn Reader.unexpected(self) -> Unworkable {
  token = @tokens.get(@at) else return Unworkable { reason: "a number or a bracket is missing" }
  Unworkable {
    reason: if token.text == "sizeof" {
      "`sizeof` isn't worked out"
    } else if token.is_word() {
      "the value of {token.text} is unknown"
    } else {
      "`{token.text}` can't be worked out here"
    },
  }
}
