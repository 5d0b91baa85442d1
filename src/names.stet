// The names that entries use for one another, and what can be wrong with them.
import ./matters { Matter }

// Ids are compared exactly. That's safe because one that matches nothing is refused.
pub type Id = Text
  where is_id(it), "must be a name, with no semicolon, control character or space at either end"

fn is_id(text: Str) -> Bool {
  not text.is_empty()
    and text == text.trim()
    and not text.has(';')
    and not text.chars.any(c => c.is_unsafe_to_print())
}

pub type Subject = category | schedule | item | event | hold

// Why the entry with this id can't be used.
pub data Problem { subject: Subject, id: Id, fault: Fault }

pub type Fault =
  | listed_twice
  | unknown(Subject, Id)
  | unknown_matter(Matter)
  | circular
  | inside_record(Id)
  | selects_nothing
  | lifted_before_placed
  | undated
  | rival_correction(Id)  // This other event corrects the same one.

Problem is Shown {
  fn text(self) -> Text {
    complaint = match @fault {
      :listed_twice => "is listed twice"
      :unknown(subject, id) => "names {subject.name} {id}, which isn't listed"
      :unknown_matter(matter) =>
        "names matter {matter}, which no record mentions and no event still reports"
      :circular => "leads back to itself"
      :inside_record(record) => "is inside {record}, which is a record and not a container"
      :selects_nothing => "names no item, category or matter"
      :lifted_before_placed => "is lifted before it's placed"
      :undated => "has no date, and withdraws no other event"
      :rival_correction(rival) => "corrects the same event as {rival}, so correct {rival} instead"
    }

    "{@subject.name} {@id} {complaint}"
  }
}

pub spec fn are_positions(positions: Map<Id, Size>, ids: [Id]) -> Bool {
  (every position, id in ids { positions.get(id) == position })
    and every id, position in positions { ids.get(position) == id }
}

// Returns the position of each id, and fails if one is repeated.
pub fn positions_of(subject: Subject, ids: [Id]) -> Map<Id, Size> {
  claim if succeeds { are_positions(result, ids) }

  var positions = Map<Id, Size>()
  for position, id in ids {
    if positions.has(id) { fail Problem { subject, id, fault: :listed_twice } }
    positions[id] = position
  }

  positions
}
