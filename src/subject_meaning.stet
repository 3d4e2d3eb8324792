// What routes and subjects mean, for claims.
part of subject

// The record that a route leads to, or none if some member on it holds no record.
pub spec fn destination(route: [Size], records: [Record], id: Int) -> Int? {
  last = route.last() else return id
  record = try records.get(try destination(route[..route.size - 1], records, id))
  Int(try (try record.members.get(last)).inner())
}

// How many chars lie between the start of a record and the start of the one at the end of a route.
pub spec fn offset_along(route: [Size], compiler: Compiler, id: Int) -> Int? {
  last = route.last() else return 0
  before = route[..route.size - 1]
  holder = try destination(before, compiler.records, id)
  (try offset_along(before, compiler, id))
    + try Quantity.position(last).printed_by(compiler, holder)
}

// What a compiler would print for this subject, counting from the start of the record `id`.
pub spec fn Subject.printed_by(self, compiler: Compiler, id: Int) -> Int? {
  if @route.is_empty() { return @quantity.printed_by(compiler, id) }
  owner = try destination(@route, compiler.records, id)
  within = try @quantity.printed_by(compiler, owner)
  chars = try offset_along(@route, compiler, id)
  record = try compiler.records.get(owner)
  is_field = @quantity is :position(index) and record.members.get(index) is some(:bits(_))
  within + if is_field { chars * compiler.machine.char_bits } else { chars }
}

// Whether rule 10 of NOTES.md calls for a row about this subject.
pub spec fn Subject.needs_row(self, records: [Record], id: Int) -> Bool {
  @is_named_member(records, id) or (@quantity is :size and @route.is_empty())
}

spec fn Subject.is_named_member(self, records: [Record], id: Int) -> Bool {
  @quantity is :position(index)
    and destination(@route, records, id) is some(owner)
    and records.get(owner) is some(record)
    and is_named_in(record, index)
}

spec fn is_named_in(record: Record, index: Int) -> Bool {
  record.members.get(index) is some(member) and member.is_named()
}

// The next member on the way to this subject, if the route is on the way too.
spec fn Subject.step_after(self, route: [Size]) -> Size? {
  if not route.is_prefix_of(@route) { return none }
  if route.size < @route.size { return @route[route.size] }
  if @quantity is :position(index) { index } else { none }
}

// Whether the goal is this member, or is inside it.
spec fn Subject.leads_to(self, goal: Subject) -> Bool {
  @quantity is :position(index) and goal.step_after(@route) == index
}

spec fn leading_to(subjects: [Subject], goal: Subject) -> Int {
  subjects.count(it => it.leads_to(goal))
}

proof fn route_has_named_steps(goal: Subject, route: [Size], records: [Record], id: Int) {
  decreases goal.route.size - route.size

  claim if goal.is_named_member(records, id) and route.is_prefix_of(goal.route) {
    destination(route, records, id) is some(owner)
      and records.get(owner) is some(record)
      and goal.step_after(route) is some(step)
      and is_named_in(record, step)
  }

  if route.size < goal.route.size and route.is_prefix_of(goal.route) {
    longer = goal.route[..route.size + 1]
    route_has_named_steps(goal, longer, records, id)
  }
}

// Two compilers that agree on a record and those inside it also agree on the sums.
pub proof fn agree_on_subjects(
  a: Compiler,
  b: Compiler,
  ids: [RecordId],
  id: RecordId,
  subject: Subject,
) {
  require a.records == b.records, a.machine == b.machine, is_closed(a.records, ids), ids.has(id)
  require every each in ids, quantity: Quantity {
    quantity.printed_by(a, each) == quantity.printed_by(b, each)
  }

  claim subject.printed_by(a, id) == subject.printed_by(b, id)

  agree_on_offsets(a, b, ids, id, subject.route)
}

proof fn agree_on_offsets(a: Compiler, b: Compiler, ids: [RecordId], id: RecordId, route: [Size]) {
  require a.records == b.records, is_closed(a.records, ids), ids.has(id)
  require every each in ids, quantity: Quantity {
    quantity.printed_by(a, each) == quantity.printed_by(b, each)
  }

  claim offset_along(route, a, id) == offset_along(route, b, id)
  claim if destination(route, a.records, id) is some(reached) { ids.any(each => each == reached) }

  if route.size > 0 { agree_on_offsets(a, b, ids, id, route[..route.size - 1]) }
}
