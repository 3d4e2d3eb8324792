// What a row of a prediction is about, which may be a member of an inner record.
part subject_meaning

import ./layout { Compiler }
import ./notebook { Quantity }
import ./record { Record, RecordId, is_closed }

// The indexes of members that lead into a record, from the outside in. Each one holds a record,
// alone or in an array, and the next is a member of that.
pub type Route = List<Size>

// A quantity of the record at the end of a route. Only the outermost record's size is asked for.
pub data Subject { route: Route = [], quantity: Quantity }

// Lists a record's named members, each followed by those inside it, and then its size.
pub fn with_inner_members(records: [Record], id: RecordId) -> List<Subject> {
  claim every subject: Subject {
    result.count(it => it == subject) == Int(subject.needs_row(records, id))
  }

  // Records can nest more deeply than calls can, so this keeps its own stack.
  var found = List<Subject>(), pending = List<Subject>()
  push_members(edit pending, [], records[id])
  prove every goal: Subject {
    if goal.is_named_member(records, id) { leading_to(pending, goal) == 1 }
  } by {
    route_has_named_steps(goal, [], records, id)
  }

  while pending.pop() is some(subject) {
    invariant every it in found { it.is_named_member(records, id) }
    invariant every it in pending { it.is_named_member(records, id) }

    // Each member has been found, or else just one pending subject leads to it.
    invariant every goal: Subject {
      if goal.is_named_member(records, id) {
        found.count(it => it == goal) + leading_to(pending, goal) == 1
      }
    }

    spec rest = pending
    if subject.route_inside(records, id) is some(route) {
      push_members(edit pending, route, records[follow(route, records, id)])
    }

    prove every goal: Subject {
      if goal.is_named_member(records, id) {
        Int(subject == goal) + leading_to(pending, goal)
          == Int(subject.leads_to(goal)) + leading_to(rest, goal)
      }
    } by {
      if subject.quantity is :position(index) {
        route_has_named_steps(goal, subject.route + [index], records, id)
      }
    }

    found.push(subject)
  }

  found.push(Subject { quantity: :size })
  found
}

// The first member goes on top.
fn push_members(edit pending: List<Subject>, route: [Size], record: Record) {
  claim every it in pending {
    (old pending).has(it)
      or (it.route == route and it.quantity is :position(index) and is_named_in(record, index))
  }

  claim every goal: Subject {
    leading_to(pending, goal)
      == leading_to(old pending, goal)
        + Int(goal.step_after(route) is some(step) and is_named_in(record, step))
  }

  for index, member in reverse record.members {
    invariant every goal: Subject {
      leading_to(pending, goal)
        == leading_to(old pending, goal) + Int(
          goal.step_after(route) is some(step) and step >= index and is_named_in(record, step)
        )
    }

    if member.is_named() { pending.push(Subject { route, quantity: :position(index) }) }
  }
}

// Returns the record that a route leads to, from the record `id`.
pub fn follow(route: [Size], records: [Record], id: RecordId) -> RecordId {
  claim destination(route, records, id) == Int(result)

  var reached = id
  for at, index in route {
    invariant destination(route[..at], records, id) == Int(reached)

    reached = held_by(records[reached], index)
  }

  reached
}

fn held_by(record: Record, index: Size) -> RecordId {
  record.members[index].inner() else panic("each member on a route holds a record")
}

// If this is a member that holds a record, returns the route to that record.
pub fn Subject.route_inside(self, records: [Record], id: RecordId) -> Route? {
  // That record begins where the member does.
  claim every compiler: Compiler {
    if result is some(route) and compiler.records == records {
      offset_along(route, compiler, id) == @printed_by(compiler, id)
    }
  }

  :position(index) = @quantity else return none
  if records[follow(@route, records, id)].members[index].inner() is none { return none }
  @route + [index]
}

// Returns a label such as `block.body.dir[0].name`, where the record `id` is printed as `block`.
pub fn Subject.label(self, name: Str, records: [Record], id: RecordId) -> Text {
  if @quantity is :size and not @route.is_empty() { panic("an inner record's size has no row") }

  var path = copy name, reached = id
  for index in @route {
    record = records[reached]
    path = Quantity.position(index).label(path, record)
    if record.members[index] is :array(_, _) { path.add("[0]") }
    reached = held_by(record, index)
  }

  @quantity.label(path, records[reached])
}
