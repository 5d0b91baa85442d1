// Why comparing ranks gives the same answers as the rules do.
part of assessment

proof fn retained_by_rank(assessment: Assessment, node: Size, day: Date) {
  require node < assessment.archive.inventory.items.size
  claim assessment.is_retained(node, day)
    == (assessment.archive.retention.highest[node] >= day.day_number())

  records = assessment.archive
  prove every inner, rank in records.retention.values {
    archive.stays(inner, records.inventory, records.plan, records.log, day)
      == (rank >= day.day_number())
  }
}

proof fn end_by_rank(assessment: Assessment, node: Size, end: End) {
  require node < assessment.archive.inventory.items.size
  require end.rank() == assessment.archive.retention.highest[node]
  claim assessment.has_end(node, end) and assessment.is_latest_end(node, end)
}

// Whether this is the last day up to `on` that a hold was in or around the item.
spec fn Assessment.was_held_to(self, node: Int, last: Rank) -> Bool {
  (every other, day in @frozen.values {
    if @overlap(node, other) { day <= last }
  }) and any other, day in @frozen.values { @overlap(node, other) and day == last }
}

proof fn held_by_rank(assessment: Assessment, node: Size, held_to: Rank, day: Date) {
  require assessment.was_held_to(node, held_to)
  require held_to <= day.day_number() <= assessment.on.day_number()
  claim assessment.is_held(node, day) == (day.day_number() == held_to)
}

proof fn since_by_rank(assessment: Assessment, node: Size, held_to: Rank, since: Date) {
  spec retained_to = assessment.archive.retention.highest[node]

  require node < assessment.archive.inventory.items.size and assessment.was_held_to(node, held_to)
  require max(retained_to, held_to) + 1 == since.day_number() <= assessment.on.day_number()

  claim assessment.is_free_since(node, since)

  prove every day: Date {
    if since.day_number() - 1 <= day.day_number() <= assessment.on.day_number() {
      assessment.is_held(node, day) == (day.day_number() == held_to)
        and assessment.is_retained(node, day) == (day.day_number() <= retained_to)
    }
  } by {
    held_by_rank(assessment, node, held_to, day)
    retained_by_rank(assessment, node, day)
  }
}

proof fn latest_by_rank(assessment: Assessment, node: Size, reason: TermReason, summits: [Size]) {
  spec retention = assessment.archive.retention

  require node < retention.values.size
  require every inner in summits { inner < retention.values.size }
  require every inner, rank in retention.values {
    summits.has(inner)
      == (retention.tree.is_within(inner, node) and rank == retention.highest[node])
  }

  claim (assessment.includes(node, reason) and assessment.is_latest_end(node, reason.term.end))
    == (reason.term.end.rank() == retention.highest[node]
      and any inner in summits { assessment.is_term_of(inner, reason) })

  prove every other: End {
    other.outlasts(reason.term.end) == (other.rank() > reason.term.end.rank())
  }
}
