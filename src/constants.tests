fn value(text: Str) -> Int { evaluate(tokens.lines(text).flat_map(line => line)) }

test "numbers in three bases" {
  expect ["0", "10", "010", "0x1f", "0XF", "7L", "7ul", "0x7FFFFFFFFFFFFFFF"].map(it => value(it))
    == [0, 10, 8, 31, 15, 7, 7, Int.max_value()]
  text = each("08", "0x", "1e3", "1.5", "7uu", "9223372036854775808", "'a'")
  expect value(text) fails Unworkable { .. }
}

test "each operator, and how tightly it binds" {
  (text, expected) = each(
    ("2 + 3 * 2", 8),
    ("(2 + 3) * 2", 10),
    ("9 - 3 - 2", 4),
    ("64 / 4 / 2 % 5", 3),
    ("-7 / 2", -3),
    ("-7 % 2", -1),
    ("1 << 2 + 1", 8),
    ("64 >> 2 >> 1", 8),
    ("1 < 1 << 1", 1),
    ("2 > 2", 0),
    ("2 >= 2", 1),
    ("3 <= 2", 0),
    ("0 == 1 < 0", 1),
    ("2 & 2 != 0", 0),
    ("1 | 3 ^ 3 & 2", 1),
    ("0 && 0 | 1", 0),
    ("1 || 1 && 0", 1),
    ("2 && 4", 1),
    ("(13 + 3) & ~3", 16),
    ("!5 + !0 + - -2 + +1", 4),
    ("0 || 0 ? 1 : 2", 2),
    ("1 ? 2 : 0 ? 3 : 4", 2),
    ("1 ? 0 ? 2 : 3 : 4", 3),
    ("-1 < 0", 1),
    ("5u - 2", 3),
  )
  expect value(text) == expected
}

test "a part that C wouldn't run needn't have a value, but has to be well formed" {
  expect value("(0 && 1 / 0) + (1 || 1 << 64) + (1 ? 2 : 1 % 0) + (0 ? -(1 / 0) : 4)") == 7
  expect value("0 && 1 / 0 + 2 || 2 - 2") == 0
  expect value("0 && (1") fails Unworkable { .. }
}

test "what can't be worked out says why" {
  (text, reason) = each(
    ("N + 1", "the value of N is unknown"),
    ("2 * sizeof(int)", "`sizeof` isn't worked out"),
    ("1 / 0", "1 / 0 has no value in 64 bits"),
    ("1 % 0", "1 % 0 has no value in 64 bits"),
    ("1 << 63", "1 << 63 has no value in 64 bits"),
    ("1 >> -1", "1 >> -1 has no value in 64 bits"),
    ("4294967296 * 4294967296", "4294967296 * 4294967296 has no value in 64 bits"),
    ("-1 < 1u", "the expression mixes negative and unsigned numbers"),
    ("1 2", "`2` can't be worked out here"),
    ("3--1", "`--` can't be worked out here"),
    ("", "a number or a bracket is missing"),
    ("1 ? 2", "a number or a bracket is missing"),
  )
  expect value(text) fails Unworkable { reason }
}

test "nesting has a limit, and never overflows the stack" {
  level = "1 || 1 && 1 | 1 ^ 1 & 1 == 1 < 1 << 0 + 0 * ("
  expect value(level.repeat(max_nesting - 1) + "1" + ")".repeat(max_nesting - 1)) == 1
  expect value(each(level, "!", "1 ? 1 : ").repeat(5 * max_nesting)) fails Unworkable {
    reason: "the expression is nested too deeply",
  }
}
