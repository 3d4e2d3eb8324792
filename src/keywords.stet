// The words of C that both notebooks and headers have, and the basic types that they spell.
import ./members { Type }

pub const word_chars = ascii_set_where(c => c is 'a'..='z' | 'A'..='Z' | '0'..='9' | '_')

// Each case's name is its keyword.
pub type TypeWord = char | short | int | long | float | double | void | signed | unsigned

pub fn is_type_word(word: Str) -> Bool { TypeWord.from_name(word) is not none }

pub fn is_qualifier(word: Str) -> Bool { word is "const" | "volatile" }

pub fn is_keyword(word: Str) -> Bool {
  is_type_word(word)
    or is_qualifier(word)
    or word is "struct" | "union" | "enum" | "typedef" | "sizeof" | "CHAR_BIT"
}

// Whether a record or a member can be called this.
pub fn is_name(word: Str) -> Bool {
  word.get(0) is some(first)
    and not first.is_digit()
    and word.skip(0, word_chars) == word.size
    and not is_keyword(word)
}

// The words of a basic type, which may come in any order. A noun is one that isn't a sign, `short`
// or `long`.
pub type Spelling {
  pub readonly is_empty: Bool = true,
  shorts: Int = 0,
  longs: Int = 0,
  nouns: Int = 0,
  noun: TypeWord = :int,
}

pub fn Spelling.new() -> Spelling { Spelling {} }

pub fn Spelling.add(edit self, word: TypeWord) {
  @is_empty = false
  match word {
    :signed | :unsigned => {}  // A sign never affects a layout.
    :short => @shorts += 1
    :long => @longs += 1
    :char | :int | :float | :double | :void => {
      @nouns += 1
      @noun = word
    }
  }
}

pub fn Spelling.basic_type(self) -> Type? {
  if @is_empty or @nouns > 1 { none } else { type_spelled(@noun, @shorts, @longs) }
}

table type_spelled(noun: TypeWord, shorts: Int, longs: Int) -> Type? {
  :void   | 0 | 0 => :void
  :char   | 0 | 0 => :element(:scalar(:char))
  :int    | 1 | 0 => :element(:scalar(:short))
  :int    | 0 | 0 => :element(:scalar(:int))
  :int    | 0 | 1 => :element(:scalar(:long))
  :int    | 0 | 2 => :element(:scalar(:long_long))
  :float  | 0 | 0 => :element(:scalar(:float))
  :float  | 0 | 1 => :element(:scalar(:double))
  :double | 0 | 0 => :element(:scalar(:double))
  :double | 0 | 1 => :element(:scalar(:long_double))
  _       | _ | _ => none
}
