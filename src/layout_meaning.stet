// What a whole record's layout is under one set of rules, for claims. It chains `place` and
// `finish` in the plainest way. Each answer is none if it needs an undecided choice, or if they'd
// panic.
part of layout

pub spec data Compiler { records: List<Record>, machine: Machine, rules: Rules }

// The cursor after a record's first `count` members.
pub spec fn Compiler.cursor(self, id: Int, count: Int) -> Cursor? {
  decreases (id, 2 * count)

  if id < 0 or count < 0 { return none }
  if count == 0 { return Cursor {} }
  (try @placement(id, count - 1)).next
}

pub spec fn Compiler.placement(self, id: Int, index: Int) -> Placed? {
  opaque

  decreases (id, 2 * index + 1)

  record = try @records.get(id)
  member = try record.members.get(index)
  cursor = try @cursor(id, index)
  inner = member.inner() else return placed(cursor, record.kind, member, none, @machine, @rules)
  if inner >= id { return none }
  placed(cursor, record.kind, member, try @shape(inner), @machine, @rules)
}

pub spec fn Compiler.shape(self, id: Int) -> Shape? {
  decreases (id, 2 * @member_count(id) + 1)

  if id < 0 or id >= @records.size { return none }
  finished(try @cursor(id, @member_count(id)), @rules)
}

pub spec fn Compiler.member_count(self, id: Int) -> Int {
  if @records.get(id) is some(record) { record.members.size } else { 0 }
}

pub spec fn placed(
  cursor: Cursor,
  kind: Kind,
  member: Member,
  inner: Shape?,
  machine: Machine,
  rules: Rules,
) -> Placed? {
  opaque

  if not place(cursor, kind, member, inner, machine, rules) returns _ { return none }
  place(cursor, kind, member, inner, machine, rules) catch _ { return none }
}

pub spec fn finished(cursor: Cursor, rules: Rules) -> Shape? {
  if not finish(cursor, rules) returns _ { return none }
  finish(cursor, rules) catch _ { return none }
}

// Whether `lay_out_all` is given this compiler's records, machine and rules.
pub spec fn Compiler.is_for(self, records: [Record], machine: Machine, rules: Rules) -> Bool {
  @machine == machine
    and @rules == rules
    and @records.size == records.size
    and every id, record in @records { record == records[id] }
}

// Whether `lay_out` is given one of this compiler's records, and the shapes of those before it.
spec fn Compiler.is_next(
  self,
  record: Record,
  shapes: [Shape],
  machine: Machine,
  rules: Rules,
) -> Bool {
  @machine == machine
    and @rules == rules
    and shapes.size < @records.size
    and @records[shapes.size] == record
    and every id, shape in shapes { @shape(id) == shape }
}

pub spec fn Compiler.gives(self, id: Int, layout: Layout) -> Bool {
  @shape(id) == layout.shape
    and layout.positions.size == @member_count(id)
    and every index, position in layout.positions {
      @placement(id, index) is some(found) and found.position == position
    }
}
