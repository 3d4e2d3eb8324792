// Writes the C declarations of records.
import ./machine { Scalar }
import ./record { Element, Member, Record }

// Writes a record on one line, in a form that the first C compilers would accept.
pub fn declaration(record: Record, records: [Record]) -> Text {
  var text = "{record.kind.name} {record.name} \{"
  for index, member in record.members {
    text.add(" {member_declaration(member, record.names[index], records)};")
  }

  text + " };"
}

pub fn member_declaration(member: Member, name: Str, records: [Record]) -> Text {
  match member {
    :single(element) => "{element_prefix(element, records)}{name}"
    :array(element, length) => "{element_prefix(element, records)}{name}[{length}]"
    :bits(field) => "{unsigned_type(field.scalar)} {name}:{field.width}"
    :zero_width(scalar) => "{unsigned_type(scalar)} :0"
  }
}

fn element_prefix(element: Element, records: [Record]) -> Text {
  match element {
    :scalar(:pointer) => "char *"
    :scalar(:word_pointer) => "int *"
    :scalar(scalar) => "{scalar.title} "
    :record(id) => "{records[id].kind.name} {records[id].name} "
  }
}

fn unsigned_type(scalar: Scalar) -> Text {
  if scalar is :int { "unsigned" } else { "unsigned {scalar.title}" }
}
