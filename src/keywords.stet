// The words of C that both notebooks and headers have, and the basic types that they spell.
import ./machine { Scalar }

pub const word_chars = ascii_set_where(c => c is 'a'..='z' | 'A'..='Z' | '0'..='9' | '_')
pub const type_words: List<Text> = ["char", "short", "int", "long", "float", "double", "void"]
pub const sign_words: List<Text> = ["signed", "unsigned"]
pub const qualifiers: List<Text> = ["const", "volatile"]
const other_keywords: List<Text> = ["struct", "union", "enum", "typedef", "sizeof", "CHAR_BIT"]

// Whether a record or a member can be called this.
pub fn is_name(word: Str) -> Bool {
  word.get(0) is some(first)
    and not first.is_digit()
    and word.skip(0, word_chars) == word.size
    and not is_keyword(word)
}

pub fn is_keyword(word: Str) -> Bool {
  is_type_word(word) or qualifiers.has(word) or other_keywords.has(word)
}

pub fn is_type_word(word: Str) -> Bool { type_words.has(word) or sign_words.has(word) }

pub table scalar_named(sorted_words: Str) -> Scalar? {
  "char"                         => :char
  "short" or "int short"         => :short
  "int"                          => :int
  "long" or "int long"           => :long
  "long long" or "int long long" => :long_long
  "float"                        => :float
  "double" or "float long"       => :double
  "double long"                  => :long_double
  else                           => none
}
