// A record's layout depends only on the choices that its members, or their members, may need.
part of layout

pub proof fn unneeded_choices_are_irrelevant(
  a: Compiler,
  b: Compiler,
  ids: [RecordId],
  id: RecordId,
  count: Int,
) {
  require a.records == b.records, a.machine == b.machine, is_closed(a.records, ids), ids.has(id)
  require a.rules.tail == b.rules.tail
  require every each in ids, member in a.records[each].members {
    agree_on(member, a.rules, b.rules)
  }

  decreases (id, count)

  claim a.cursor(id, count) == b.cursor(id, count)
    and a.placement(id, count) == b.placement(id, count)

  kind = a.records[id].kind
  if count > 0 { unneeded_choices_are_irrelevant(a, b, ids, id, count - 1) }
  if a.records[id].members.get(count) is some(member) and a.cursor(id, count) is some(cursor) {
    if member.inner() is some(inner) {
      if inner < id {
        unneeded_choices_are_irrelevant(a, b, ids, inner, a.member_count(inner))
        step_ignores_others(cursor, kind, member, a.shape(inner), a.machine, a.rules, b.rules)
      }
    } else {
      step_ignores_others(cursor, kind, member, none, a.machine, a.rules, b.rules)
    }
  }
}

pub spec fn agree_on(member: Member, a: Rules, b: Rules) -> Bool {
  every choice: Choice {
    if may_need(member, choice) { a.answer_to(choice) == b.answer_to(choice) }
  }
}

proof fn step_ignores_others(
  cursor: Cursor,
  kind: Kind,
  member: Member,
  inner: Shape?,
  machine: Machine,
  a: Rules,
  b: Rules,
) {
  require agree_on(member, a, b)

  claim placed(cursor, kind, member, inner, machine, a)
    == placed(cursor, kind, member, inner, machine, b)

  prove every scalar: Scalar {
    if may_need(member, :alignment(scalar)) {
      a.alignments[Int(scalar)] == b.alignments[Int(scalar)]
    }
  }

  prove every choice in [
    Choice.array_boundary,
    :record_boundary,
    :packing,
    :unit,
    :bit_order,
    :zero_width,
    :aligning,
  ] {
    if may_need(member, choice) { a.answer_to(choice) == b.answer_to(choice) }
  }

  unfold placed(cursor, kind, member, inner, machine, a)
  unfold placed(cursor, kind, member, inner, machine, b)
}
