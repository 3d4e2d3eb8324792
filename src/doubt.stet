// Why a part of a header may not mean what it says. No record is laid out from such a part.
//
// A doubt is always found in one of two ways:
// - It's on a token that's read for a member or a typedef. macros.stet puts it there, or else
//   `carry_extensions_forward` does. A TokenReader keeps the first one that it eats, and
//   `constants.evaluate` looks for those in a length or a width.
// - It's in the rest of a record's declaration, which `Source.doubt_around` goes through.

pub type Doubt =
  | macro_with_parameters(name: Text)
  | long_macro(limit: Int)  // Its text was dropped, and only its name is left.
  | extension(word: Text)
  | include(line: Int)
  | odd_heading
  | odd_ending

pub fn Doubt.reason(self) -> Text {
  match self {
    :macro_with_parameters(name) => "{name} is a macro with parameters"
    :long_macro(limit) => "a macro's text has more than {limit.with_commas()} tokens"
    :extension(word) => "{word} may change a layout"
    :include(line) => "the `#include` on line {line} may add to it"
    :odd_heading => "it has more than a tag before its brace"
    :odd_ending => "what follows its closing brace can't be read"
  }
}
