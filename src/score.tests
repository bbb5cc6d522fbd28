// Four measures, of which the concertmaster has settled the first three.
fn led_score() -> Score {
  var score = Score(4)
  score.decide(:violin_1, 1, ["down", "", "up"], seen: 0)
  score
}

fn Score.settled(self, section: Section) -> List<Int> {
  [1, 2, 3, 4].filter(measure => @is_settled(section, measure))
}

test "a section follows the concertmaster" {
  var score = led_score()
  expect score.decide(:viola, 3, ["up", "down"], seen: 1) fails :concertmaster_first
  expect score.decide(:viola, 1, ["up"], seen: 0) fails :lead_not_seen
  expect score.decide(:viola, 1, ["up"], seen: 2) fails :unknown_revision
  expect score.settled(:viola) == []

  score.decide(:viola, 2, ["up", "down"], seen: 1)
  expect score.settled(:viola) == [2, 3] and score.settled(:cello) == []
  expect score.mark(:viola, 2) == "up"
}

test "a passage ends with the piece" {
  var score = led_score()
  expect score.decide(:violin_1, 4, ["up", "down"], seen: 0) fails :past_the_end
  score.decide(:violin_1, 4, ["up"], seen: 0)
  expect score.settled(:violin_1) == [1, 2, 3, 4]
}

test "the concertmaster's change unsettles just that measure, until the leader decides it again" {
  var score = led_score()
  score.decide(:viola, 1, ["down", "", "up"], seen: 1)
  score.decide(:violin_1, 1, ["down", "up", "up"], seen: 0)
  expect score.settled(:violin_1) == [1, 2, 3] and score.settled(:viola) == [1, 3]
  expect score.has_changed(:violin_1, 2, since: 2) and not score.has_changed(:violin_1, 1, since: 2)

  expect score.decide(:viola, 2, [""], seen: 2) fails :lead_not_seen
  score.decide(:viola, 2, [""], seen: 3)
  expect score.settled(:viola) == [1, 2, 3] and not score.has_changed(:viola, 2, since: 2)
}

test "a section remembers the mark that it followed, however many changes come after" {
  var score = led_score()
  score.decide(:viola, 1, ["hooked"], seen: 1)
  expect score.followed(:viola, 1) == "down" and score.followed(:cello, 1) is none

  score.decide(:violin_1, 1, [""], seen: 0)
  score.decide(:cello, 1, ["up"], seen: 3)
  for mark in ["tied", "tied", "down", "up"] {
    score.decide(:violin_1, 1, [Mark(mark)], seen: 0)
    expect score.followed(:viola, 1) == "down" and score.followed(:cello, 1) == ""
  }

  score.decide(:viola, 1, ["hooked"], seen: score.revision)
  expect score.followed(:viola, 1) == "up" and score.followed(:cello, 1) == ""
}

test "one section's decision can't alter which mark another followed" {
  var earlier = led_score()
  earlier.decide(:viola, 1, ["down"], seen: 1)
  var later = copy earlier
  later.decide(:violin_1, 1, ["up"], seen: 0)
  expect later.differs_only_in(:violin_1, earlier)

  edit place = later.measures[0][Int(Section.viola)]
  own = place else panic("the violas have decided it")
  place = each(
    Decision { ..own, was: none },
    Decision { ..own, was: "up" },
    Decision { ..own, mark: "up" },
    Decision { ..own, changed_at: 1 },
    Decision { ..own, decided_at: 3 },
  )
  expect not later.differs_only_in(:violin_1, earlier)
}

test "following is refused whole for an unseen pending measure, even one that it would skip" {
  var score = led_score()
  score.decide(:viola, 1, ["down"], seen: 1)
  score.decide(:violin_1, 1, ["up"], seen: 0)
  score.decide(:violin_1, 4, [""], seen: 0)
  before = copy score
  how = each(How.all)
  expect score.follow(:viola, 1, 4, how, seen: 3) fails :lead_not_seen
  expect score.follow(:viola, 1, 5, how, seen: 4) fails :past_the_end
  expect score.follow(:viola, 1, 4, how, seen: 5) fails :unknown_revision
  expect score.follow(:violin_1, 1, 4, how, seen: 4) fails :nobody_to_follow
  expect score == before

  // A measure that the section has settled needn't have been seen.
  score.decide(:viola, 4, ["hooked"], seen: 4)
  expect score.follow(:viola, 1, 4, how, seen: 3) == if how is :take_lead { 3 } else { 1 }
  expect score.mark(:viola, 4) == "hooked"
}
