// Decides which of the headers' records are printed: each in the order of its closing brace, unless
// it repeats an earlier one.
import ./record { Listed, RecordId }
import ./source { Heading }

pub type Listing {
  pub readonly listed: List<Listed> = [],
  seen: Set<Identity> = Set(),
  open: List<Body> = [],  // the records that are being read, from the outside in
}

// A definition is a repeat if an earlier one had all of these the same. Equal records share an id.
data Identity { id: RecordId, is_tagged: Bool, subscripts: Int }

// The records inside another wait here, until it's known whether that one is a repeat.
data Body { first_new_id: RecordId, inside: List<Listed> = [] }

// How the reading of a record ended.
pub type Outcome = fresh(RecordId, name: Text) | repeat(RecordId) | left_out

pub fn Listing.new() -> Listing { Listing {} }

// Begins a record. Any record that hasn't been met before will have an id of at least `next_id`.
pub fn Listing.begin(edit self, next_id: RecordId) { @open.push(Body { first_new_id: next_id }) }

// Whether the record that's being read is a repeat, given that it has this id.
pub fn Listing.is_repeat(self, id: RecordId, heading: Heading) -> Bool {
  @identity(id, heading) is some(it) and @seen.has(it)
}

// A record without a tag that's inside another has no identity. It's only ever repeated along with
// the one that it's in.
fn Listing.identity(self, id: RecordId, heading: Heading) -> Identity? {
  is_inner = @open.size > 1
  if is_inner and not heading.is_tagged { return none }
  Identity { id, is_tagged: heading.is_tagged, subscripts: heading.subscripts }
}

// Ends the record that was begun last.
pub fn Listing.end(edit self, heading: Heading, outcome: Outcome) {
  if outcome is :fresh(id, _) and @identity(id, heading) is some(it) { @seen.add(it) }
  var body = @open.pop() else panic("a record is begun before it's ended")
  match outcome {
    :fresh(id, name) =>
      body.inside.push(Listed { id, name: name + "[0]".repeat(heading.subscripts) })

    // A repeat may still define a new record, which one of its members points to.
    :repeat(_) => body.inside.retain(it => it.id >= body.first_new_id)
    :left_out => {}
  }

  edit outside = if @open.is_empty() { @listed } else { @open[@open.size - 1].inside }
  if outside.is_empty() { outside = take body.inside } else { outside.append(take body.inside) }
}
