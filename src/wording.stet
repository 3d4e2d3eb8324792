// What each choice and answer is called in a report.
import ./rules { Answer, Choice }

pub fn title(choice: Choice) -> Text {
  match choice {
    :alignment(scalar) => "{scalar.title} alignment"
    :array_boundary => "array alignment"
    :record_boundary => "inner record alignment"
    :tail => "trailing padding"
    :packing => "bit-field packing"
    :unit => "bit-field unit"
    :bit_order => "bit order"
    :zero_width => "zero-width fields"
    :aligning => "fields that align"
  }
}

// Returns an answer's short name, and what it means if that isn't plain.
pub fn describe(answer: Answer) -> (Text, Text) {
  match answer {
    :alignment(_, boundary) => ("{boundary}", "")
    :array_boundary(least) => ("{least}", "or its items' alignment, if that's larger")
    :record_boundary(least) => ("{least}", "or its strictest member's, if that's larger")
    :tail(:unpadded) => ("none", "a record ends with its last member")
    :tail(:padded(least)) =>
      ("{least}", "to a multiple of this, or of a stricter member's alignment")
    :packing(:tight) => ("tight", "the next free bit, whatever the field crosses")
    :packing(:shared) => ("shared", "the next free bit, unless the field would leave its unit")
    :packing(:opened) => ("opened", "a run starts a unit, and members may use the rest")
    :packing(:whole) => ("whole", "a run takes whole units")
    :packing(:mirrored) => ("mirrored", "a run takes whole units, filled from their last char")
    :unit(:declared) => ("declared", "the field's own type")
    :unit(:declared_apart) => ("apart", "the field's own type, and different sizes never share")
    :unit(:fixed(scalar)) => ("{scalar.title}", "for any field that fits in one")
    :bit_order(:low_first) => ("low first", "a char's lowest bit is used first")
    :bit_order(:high_first) => ("high first", "a char's highest bit is used first")
    :zero_width(:always) => ("always", "they move on to the unit's next boundary")
    :zero_width(:after_bits) => ("after bits", "they move on to a boundary only after a bit field")
    :zero_width(:ignored) => ("ignored", "they do nothing")
    :aligning(:named) => ("named", "only a bit field with a name aligns its record")
    :aligning(:all_fields) => ("all", "any bit field aligns its record")
    :aligning(:no_fields) => ("none", "no bit field aligns its record")
  }
}

// Joins "a", "b" and "c" as "a, b or c", or with another word.
pub fn series(items: [Text], word: Str) -> Text {
  if items.size <= 1 { return items.join("") }
  "{items[..items.size - 1].join(", ")} {word} {items[items.size - 1]}"
}
