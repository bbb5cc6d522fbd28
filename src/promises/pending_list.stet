// What a leader is told is left to do.
part of promises

// A measure is pending exactly when it isn't settled, and a decision on it would be accepted.
pub fn pending_is_what_can_be_settled(
  take bowings: Score,
  section: Section,
  measure: Measure,
  mark: Mark,
) -> ProofOnly<Bool> {
  claim result

  kind = bowings.pending(section, measure)
  if bowings.is_settled(section, measure) { return proof_only(kind is none) }
  is_new = bowings.mark(section, measure) is none
  bowings.decide(section, measure, [mark], seen: bowings.revision) catch _ {
    return proof_only(kind is none)
  }

  proof_only(kind == if is_new { Pending.new } else { :changed })
}

// Whatever is decided, `followed` is the concertmaster's mark from the last moment at which the
// section had the measure settled. Until there is one, it stays as it was, which may be unknown.
pub fn followed_mark_is_remembered(
  take bowings: Score,
  section: Section,
  measure: Measure,
  proposals: [Proposal],
) -> ProofOnly<Bool> {
  claim result

  var last_followed = bowings.followed(section, measure).map(mark => Text(mark))
  for proposal in proposals {
    invariant bowings.followed(section, measure) == last_followed

    try_to_decide(edit bowings, proposal)
    if bowings.is_settled(section, measure) {
      last_followed = bowings.mark(:violin_1, measure).map(mark => Text(mark))
    }
  }

  proof_only(bowings.followed(section, measure) == last_followed)
}
