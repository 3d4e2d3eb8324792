// Lays out a record as a compiler would under a given set of rules, a member at a time. Each
// function here fails with a Choice if it needs one that the rules leave undecided.
import ./machine { Machine }
import ./record { Element, Member }
import ./rules { Boundary, Choice, Rules }

pub type Offset = Int where it >= 0

// The boundary is that of the record's strictest member.
pub data Shape { size: Offset, boundary: Boundary }

// All that matters about the members that have been placed so far.
pub data Cursor { end: Offset = 0, boundary: Boundary = 1 }

pub data Placed { position: Offset?, next: Cursor }

pub data Layout { positions: List<Offset?>, shape: Shape }

// `shapes` has the shapes of the records that the members may hold.
pub fn lay_out(members: [Member], shapes: [Shape], machine: Machine, rules: Rules) -> Layout {
  var cursor = Cursor {}, positions = List<Offset?>()
  for member in members {
    placed = place(cursor, member, member.inner().map(id => shapes[id]), machine, rules)
    positions.push(placed.position)
    cursor = placed.next
  }

  Layout { positions, shape: finish(cursor, rules) }
}

// `inner` is the shape of the record that the member holds, if it holds one.
pub fn place(
  cursor: Cursor,
  member: Member,
  inner: Shape?,
  machine: Machine,
  rules: Rules,
) -> Placed {
  match member {
    :single(element) => place_object(cursor, element_shape(element, inner, machine, rules))
    :array(element, length) => {
      item = element_shape(element, inner, machine, rules)
      least = rules.array_boundary else fail Choice.array_boundary
      place_object(cursor, Shape { size: item.size * length, boundary: max(item.boundary, least) })
    }
  }
}

pub fn finish(cursor: Cursor, rules: Rules) -> Shape {
  // The record has room for all of its members.
  claim if succeeds { result.size >= cursor.end }

  size = match rules.tail else fail Choice.tail {
    :unpadded => cursor.end
    :padded(least) => cursor.end.round_up(max(cursor.boundary, least))
  }

  Shape { size, boundary: cursor.boundary }
}

fn element_shape(element: Element, inner: Shape?, machine: Machine, rules: Rules) -> Shape {
  match element {
    :scalar(scalar) => Shape { size: machine.size_of(scalar), boundary: rules.alignment(scalar) }
    :record(_) => {
      shape = inner else panic("the caller lays out inner records first")
      least = rules.record_boundary else fail Choice.record_boundary
      Shape { ..shape, boundary: max(shape.boundary, least) }
    }
  }
}

fn place_object(cursor: Cursor, shape: Shape) -> Placed {
  // It goes on the first boundary that's past the other members, and the next one comes after it.
  claim result.position is some(offset)
    and offset % shape.boundary == 0
    and cursor.end <= offset < cursor.end + shape.boundary
    and result.next.end == offset + shape.size

  offset = cursor.end.round_up(shape.boundary)
  Placed {
    position: offset,
    next: Cursor { end: offset + shape.size, boundary: max(cursor.boundary, shape.boundary) },
  }
}
