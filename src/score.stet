// The bowings of one piece: what each section's leader has decided for each measure, and when.
//
// Each decision raises the score's revision. A page of a copy remembers the revision that it was
// copied from, which is enough to tell which of its measures have changed since.
import json { Json }
import server/store

// The concertmaster leads the first violins.
pub type Section = violin_1 | violin_2 | viola | cello | bass
pub Section is Json

// Measures are numbered straight through a piece.
pub type Measure = Int where 1 <= it <= 10_000

// What to pencil over one measure, in the leader's words. "" means that it's played as printed.
pub type Mark = Text where it.size <= 120

pub type Revision = Size

// A leader who confirms a mark moves `decided_at`, and leaves `changed_at` as it was.
data Decision {
  mark: Mark,
  changed_at: Revision,
  decided_at: Revision,
  // The concertmaster's mark that it followed, which is only kept here once that has been replaced.
  // Older data doesn't have it.
  was: Mark? = none,
}

// Each measure has a place for each section, in the order of Section's cases.
pub type Score { pub readonly revision: Revision = 0, measures: List<[Decision?; 5]> }
  claim every places in @measures {
    every place in places {
      if place is some(made) { 1 <= made.changed_at <= made.decided_at <= @revision }
    }
  }

pub Score is store.Row

pub fn Score.new(measures: Measure) -> Score {
  claim result.size() == measures
  claim every section: Section, measure: Int { not result.is_settled(section, measure) }

  Score { measures: List.filled(measures, [none; 5]) }
}

// The number of measures.
pub fn Score.size(self) -> Size { @measures.size }

fn Score.decision(self, section: Section, measure: Int) -> read Decision? {
  if not (1 <= measure <= @measures.size) { return none }
  @measures[measure - 1][Int(section)]
}

// The leader's latest mark, settled or not. It's none until they first decide the measure.
pub fn Score.mark(self, section: Section, measure: Int) -> Str? {
  @decision(section, measure)?.mark
}

pub data MarkedMeasure is Json { measure: Measure, mark: Mark }

// The section's marks on these measures, leaving out those that are played as printed.
pub fn Score.marks_on(self, section: Section, measures: [Measure]) -> List<MarkedMeasure> {
  claim every item in result {
    measures.has(item.measure) and item.mark != "" and @mark(section, item.measure) == item.mark
  }

  claim every measure in measures {
    (@mark(section, measure) else "") == "" or any item in result { item.measure == measure }
  }

  measures.filter_map(measure => {
    mark = try @mark(section, measure)
    if mark.is_empty() { none } else { MarkedMeasure { measure, mark } }
  })
}

// A measure is settled once the section's leader has decided it, and for as long as the
// concertmaster's mark stays the one that they followed.
pub fn Score.is_settled(self, section: Section, measure: Int) -> Bool {
  own = @decision(section, measure) else return false
  @has_lead(measure, as_of: own.decided_at)
}

// The concertmaster's mark when the section last settled the measure. It's none if they never have,
// or if older data has lost it.
pub fn Score.followed(self, section: Section, measure: Int) -> Str? {
  if @is_settled(section, measure) { return @mark(:violin_1, measure) }
  (try @decision(section, measure)).was
}

pub type Pending = new | changed
pub Pending is Json

// A measure is pending if it isn't settled, and the section's leader could settle it now.
pub fn Score.pending(self, section: Section, measure: Int) -> Pending? {
  if not (1 <= measure <= @size()) or @is_settled(section, measure) { return none }
  if section is not :violin_1 and not @is_settled(:violin_1, measure) { return none }
  if @decision(section, measure) is none { :new } else { :changed }
}

pub fn Score.has_changed(self, section: Section, measure: Int, since: Revision) -> Bool {
  @decision(section, measure) is some(own) and own.changed_at > since
}

// Whether the concertmaster had made their present mark by that revision.
fn Score.has_lead(self, measure: Int, as_of: Revision) -> Bool {
  @decision(:violin_1, measure) is some(lead) and lead.changed_at <= as_of
}

// Whether the other sections' decisions, and the marks that they followed, are the same in both
// scores.
pub fn Score.differs_only_in(self, section: Section, earlier: Score) -> Bool {
  claim if result {
    every other: Section, measure: Int {
      other == section or @mark(other, measure) == earlier.mark(other, measure)
    }
  }

  @size() == earlier.size()
    and Section.all.all(other => other == section or @has_same_part(other, earlier))
}

fn Score.has_same_part(self, section: Section, earlier: Score) -> Bool {
  for measure in 1..=@size() {
    is_same = match (@decision(section, measure), earlier.decision(section, measure)) {
      (some(now), some(before)) => now.mark == before.mark
        and now.changed_at == before.changed_at
        and now.decided_at == before.decided_at
        and @followed(section, measure) == earlier.followed(section, measure)
      (now, before) => now is none and before is none
    }

    if not is_same { return false }
  }

  true
}

// Whether every change that the earlier score recorded still shows, and so does every mark that
// differs from it.
pub fn Score.carries_on_from(self, earlier: Score) -> Bool {
  if @revision < earlier.revision or @size() != earlier.size() { return false }
  every at, places in @measures {
    every i in 0..5 {
      carries_on(earlier.measures[at][i], places[i], earlier.revision)
    }
  }
}

fn carries_on(earlier: Decision?, later: Decision?, since: Revision) -> Bool {
  now = later else return earlier is none
  if earlier is some(was) and was.mark == now.mark {
    now.changed_at == was.changed_at
  } else {
    now.changed_at > since
  }
}

// So to a page that was copied from the earlier score, just the marks that differ are news.
pub proof fn later_score_hides_no_change(earlier: Score, later: Score, since: Revision) {
  require later.carries_on_from(earlier), since <= earlier.revision
  claim every section: Section, measure: Int {
    later.has_changed(section, measure, since)
      == (earlier.has_changed(section, measure, since)
        or later.mark(section, measure) != earlier.mark(section, measure))
  }
}

pub type Refusal =
  | past_the_end
  | unknown_revision
  | concertmaster_first
  | lead_not_seen
  | nobody_to_follow

fn Score.check_bounds(self, last: Int, seen: Revision) {
  if last > @size() { fail Refusal.past_the_end }
  if seen > @revision { fail Refusal.unknown_revision }
}

// `seen` is the revision at which the leader last read the concertmaster's marks. Without it, a
// change made while they were deciding would count as one that they had followed.
fn Score.check_passage(self, section: Section, first: Measure, size: Size, seen: Revision) {
  @check_bounds(first + size - 1, seen)
  if section is :violin_1 { return }
  for measure in first..first + size {
    if not @is_settled(:violin_1, measure) { fail Refusal.concertmaster_first }
    if @has_changed(:violin_1, measure, seen) { fail Refusal.lead_not_seen }
  }
}

// Settles a passage for one section. It begins at `first`, and has a mark for each measure.
pub fn Score.decide(edit self, section: Section, first: Measure, marks: [Mark], seen: Revision) {
  claim if fails { identical(self, old self) }
  claim if succeeds {
    @revision == old @revision + 1 and @size() == (old self).size()
  }

  claim @differs_only_in(section, old self) and @carries_on_from(old self)

  // The concertmaster goes first, and nothing else holds a leader up.
  claim succeeds
    == (first + marks.size - 1 <= (old self).size()
      and seen <= old @revision
      and (section is :violin_1 or every measure in first..first + marks.size {
        (old self).is_settled(:violin_1, measure)
          and not (old self).has_changed(:violin_1, measure, seen)
      }))

  // The passage is settled with these marks, and no other mark moves.
  claim if succeeds {
    every other: Section, measure: Int {
      if other == section and first <= measure < first + marks.size {
        @is_settled(other, measure) and @mark(other, measure) == marks[measure - first]
      } else {
        @mark(other, measure) == (old self).mark(other, measure)
      }
    }
  }

  // Any other measure stays settled unless the concertmaster's mark on it has changed.
  claim every other: Section, measure: Int {
    if not (other == section and first <= measure < first + marks.size) {
      @is_settled(other, measure)
        == ((old self).is_settled(other, measure)
          and @mark(:violin_1, measure) == (old self).mark(:violin_1, measure))
    }
  }

  // Whichever revision a page was copied from, just the marks that differ become news to it.
  claim every other: Section, measure: Int, since: Revision {
    if since <= old @revision {
      @has_changed(other, measure, since)
        == ((old self).has_changed(other, measure, since)
          or @mark(other, measure) != (old self).mark(other, measure))
    }
  }

  // The section has now followed the concertmaster's marks in the passage, and nothing else is
  // forgotten.
  claim every other: Section, measure: Int {
    @followed(other, measure)
      == if succeeds and other == section and first <= measure < first + marks.size {
        @mark(:violin_1, measure)
      } else {
        (old self).followed(other, measure)
      }
  }

  @check_passage(section, first, marks.size, seen)
  @revision += 1
  for offset, mark in marks {
    settle(edit @measures[first + offset - 1], section, mark, @revision)
  }
}

fn settle(edit places: [Decision?; 5], section: Section, mark: Mark, now: Revision) {
  earlier = copy places[Int(section)]

  // Those who followed the mark that's being replaced keep a note of it.
  if section is :violin_1 and earlier is some(lead) and lead.mark != mark {
    for edit place in places {
      if edit place is some(own) and own.decided_at >= lead.changed_at { own.was = lead.mark }
    }
  }

  places[Int(section)] = decided(earlier, mark, now)
}

fn decided(earlier: Decision?, mark: Mark, now: Revision) -> Decision {
  changed_at = if earlier is some(made) and made.mark == mark { made.changed_at } else { now }
  Decision { mark, changed_at, decided_at: now }
}

// ## Following the concertmaster without typing the marks

pub type How = take_lead | keep_own | match_lead

pub How is Json {
  take_lead as "take"
  keep_own as "keep"
  match_lead as "match"
}

// The mark with which following would settle the measure. It's none if it would leave it alone.
fn Score.answer(self, section: Section, measure: Int, how: How) -> Str? {
  kind = try @pending(section, measure)
  (lead, own) = (@mark(:violin_1, measure), @mark(section, measure))
  match how {
    :take_lead => lead
    :keep_own if kind is :changed => own
    :match_lead if kind is :changed and own == @followed(section, measure) => lead
    :keep_own | :match_lead => none
  }
}

// Whether following that way is meant to settle the measure.
pub spec fn Score.is_chosen(self, section: Section, measure: Int, how: How) -> Bool {
  match @pending(section, measure) {
    none => false
    some(:new) => how is :take_lead
    some(:changed) => how is not :match_lead
      or (@followed(section, measure) is some(was) and @mark(section, measure) == was)
  }
}

// Settles some of a passage's pending measures in one decision, and returns how many.
pub fn Score.follow(
  edit self,
  section: Section,
  first: Measure,
  last: Measure,
  how: How,
  seen: Revision,
) -> Size {
  claim if fails or result == 0 { identical(self, old self) }
  claim if succeeds and result > 0 { @revision == old @revision + 1 }
  claim @differs_only_in(section, old self) and @carries_on_from(old self)

  // Only the pending measures have to have been seen.
  claim succeeds
    == (section is not :violin_1
      and last <= (old self).size()
      and seen <= old @revision
      and every measure in first..=last {
        (old self).pending(section, measure) is none
          or not (old self).has_changed(:violin_1, measure, seen)
      })

  // The chosen measures are counted and settled, and the rest are as they were.
  claim if succeeds {
    result == range_list(first, last + 1).count(at => (old self).is_chosen(section, at, how))
  }

  claim every other: Section, measure: Int {
    if succeeds
        and other == section
        and first <= measure <= last
        and (old self).is_chosen(section, measure, how) {
      result > 0
        and @is_settled(section, measure)
        and @mark(section, measure)
          == (old self).mark(if how is :keep_own { section } else { :violin_1 }, measure)
    } else {
      @decision(other, measure) == (old self).decision(other, measure)
    }
  }

  // No leader loses a mark that they've settled, and one who keeps their marks loses none at all.
  claim every other: Section, measure: Int {
    if (old self).is_settled(other, measure) {
      @is_settled(other, measure) and @mark(other, measure) == (old self).mark(other, measure)
    }
  }

  claim if how is :keep_own {
    every other: Section, measure: Int { @mark(other, measure) == (old self).mark(other, measure) }
  }

  if section is :violin_1 { fail Refusal.nobody_to_follow }
  @check_bounds(last, seen)

  var count: Size = 0
  for measure in first..last + 1 {
    if @pending(section, measure) is not none and @has_changed(:violin_1, measure, seen) {
      fail Refusal.lead_not_seen
    }

    if @answer(section, measure, how) is not none { count += 1 }
  }

  if count == 0 { return 0 }
  @revision += 1
  for measure in first..last + 1 {
    invariant every at in 0..@size() {
      every i in 0..5 {
        @measures[at][i]
          == if i == Int(section)
              and first <= at + 1 < measure
              and (old self).answer(section, at + 1, how) is some(mark) {
                decided(old @measures[at][i], mark, @revision)
              } else {
                old @measures[at][i]
              }
      }
    }

    mark = Mark(@answer(section, measure, how) else continue)
    settle(edit @measures[measure - 1], section, mark, @revision)
  }

  count
}

// ## Either kind of decision

pub type Choice =
  | typed(first: Measure, marks: List<Mark>)
  | follow(first: Measure, last: Measure, how: How)

// A decision as a leader sends it, which may yet be refused.
pub data Proposal { section: Section, choice: Choice, seen: Revision }

// Returns how many measures it settled.
pub fn Score.apply(edit self, proposal: Proposal) -> Size {
  claim if fails { identical(self, old self) }
  claim @differs_only_in(proposal.section, old self) and @carries_on_from(old self)
  claim if succeeds {
    if proposal.choice is :typed(..) or result > 0 {
      @revision == old @revision + 1
    } else {
      identical(self, old self)
    }
  }

  // Whichever revision a page was copied from, just the marks that differ become news to it.
  claim every other: Section, measure: Int, since: Revision {
    if since <= old @revision {
      @has_changed(other, measure, since)
        == ((old self).has_changed(other, measure, since)
          or @mark(other, measure) != (old self).mark(other, measure))
    }
  }

  // A measure stays settled unless the concertmaster's mark on it changes.
  claim every other: Section, measure: Int {
    if (old self).is_settled(other, measure) {
      @is_settled(other, measure)
        == (other is :violin_1 or @mark(:violin_1, measure) == (old self).mark(:violin_1, measure))
    }
  }

  (section, seen) = (proposal.section, proposal.seen)
  match proposal.choice {
    :typed(first, marks) => {
      @decide(section, first, marks, seen)
      marks.size
    }
    :follow(first, last, how) => @follow(section, first, last, how, seen)
  }
}
