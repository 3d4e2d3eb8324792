fn type_of(text: Str) -> Type? {
  var spelling = Spelling.new()
  for word in text.words() {
    spelling.add(TypeWord.from_name(word) else panic("not a type's word"))
  }

  spelling.basic_type()
}

test "a basic type's words may come in any order, and its sign doesn't matter" {
  (text, title) = each(
    ("unsigned", "int"),
    ("char signed", "char"),
    ("short", "short"),
    ("int unsigned short", "short"),
    ("long int", "long"),
    ("long int long", "long long"),
    ("float", "float"),
    ("long float", "double"),
    ("double", "double"),
    ("double long", "long double"),
  )
  expect type_of(text) is some(:element(:scalar(scalar))) and scalar.title == title
}

test "other combinations are no type" {
  text = each("", "int int", "short long", "short short", "long long long", "long char", "void int")
  expect type_of(text) is none
}
