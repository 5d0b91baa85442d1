// Why comparing ranks gives the same answers as the rules do.
part of assessment

proof fn retained_by_rank(assessment: Assessment, node: Size) {
  require node < assessment.archive.inventory.items.size
  claim assessment.is_retained(node)
    == (assessment.archive.retention.highest[node] >= assessment.on.day_number())

  records = assessment.archive
  prove every inner, rank in records.retention.values {
    archive.stays(inner, records.inventory, records.plan, records.log, assessment.on)
      == (rank >= assessment.on.day_number())
  }
}

proof fn latest_by_rank(assessment: Assessment, node: Size, reason: TermReason, summits: [Size]) {
  spec retention = assessment.archive.retention

  require node < retention.values.size
  require every inner in summits { inner < retention.values.size }
  require every inner, rank in retention.values {
    summits.has(inner)
      == (retention.tree.is_within(inner, node) and rank == retention.highest[node])
  }

  claim (assessment.includes(node, reason) and assessment.is_latest_term(node, reason.term))
    == (reason.term.end.rank() == retention.highest[node]
      and any inner in summits { assessment.is_term_of(inner, reason) })
}
