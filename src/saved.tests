// Reads what earlier versions of the server saved.
import bytes
import codec
import json
import time
import ./booklet { Booklet }
import ./edition { Edition, Page, Pages }
import ./pending
import ./score { MarkedMeasure, Score }
import ./state { Piece }

// The row that the server wrote for a copy with old marks, when Sheet was at version 1. It has two
// measures to a page. At revision 1, nobody has claimed page 1, and a helper has given up page 2,
// holds page 3 and has finished page 4.
const hired_row: List<Text> = [
  "85fc7bcfaf6ae111f097f0e05820303636343838343862313132623034666436363533626233643461633965",
  "3461454869726564c0e689a40366022b7b7ee4c1073f0083766bc090f8bb010102e0c1073f0083766bc090f8",
  "bb020304e0c1073f0083766bc090f8bb03050683ab1c8eb99ff51e082eb1488864060158216d303636343838",
  "3438623062393639363738393435376532343436303236346566c1d16a0183766bc090f8bb040708e0",
]

fn hired_copy() -> Booklet {
  row = codec.from_hex(hired_row.join("")) else panic("it's hex")
  bytes.read_row<Booklet>(row) else panic("a row of version 1 has to load")
}

fn saved_score() -> Score {
  var bowings = Score(8)
  bowings.decide(:violin_1, 1, ["", "down", "", "down", "", "down", "", "down"], seen: 0)
  bowings
}

test "a copy saved at version 1 keeps its statuses and its jobs" {
  bowings = saved_score()
  var booklet = hired_copy()
  expect booklet.standing(bowings) == :stale
  expect booklet.sheets.map(sheet => sheet.status(bowings, :violin_1))
    == [:to_erase, :to_erase, :claimed, :done]

  page = each(1..=3)
  helper_id = booklet.sheets[2].hold?.helper_id else panic("page 3 is held")
  job = booklet.start(page, bowings, helper_id, Moment.epoch())
  expect job.erase == [2 * page - 1, 2 * page]
  expect job.write == [MarkedMeasure { measure: 2 * page, mark: "down" }]
}

test "a page saved at version 1 with old marks counts as claimed if it was held or finished" {
  var bowings = saved_score(), booklet = hired_copy()
  is_given_up = each(false, true)
  if is_given_up { booklet.release(_ => true) }

  bowings.decide(:violin_1, 1, List.filled(8, "up"), seen: 0)
  expect booklet.sheets.map(sheet => sheet.is_reopened(bowings, :violin_1, since: 1))
    == [false, false, true, true]
}

// Page 4 was finished, and that row doesn't say what the copy came with.
test "an older copy keeps its work through a correction, and erases what its pages gain" {
  bowings = saved_score()
  var booklet = hired_copy()
  kept = booklet.sheets[..3].map(sheet => sheet.page)
  split: List<Page> = [Page { number: 4, first: 7, last: 7 }, Page { number: 5, first: 8, last: 8 }]
  booklet.correct(Edition("Urtext", :violin_1, Pages(kept + split), 8))
  expect booklet.sheets.map(sheet => sheet.status(bowings, :violin_1))
    == [:to_erase, :to_erase, :claimed, :done, :to_erase]
  expect booklet.start(5, bowings, "ann", Moment.epoch()).erase == [8]
}

// The row of a clean copy, when Sheet was at version 2. It had two measures to a page. At revision
// 1, pages 1 and 3 were finished and Bo held page 2, and then measure 2 went to his page and 6 to
// page 4.
const corrected_row: List<Text> = [
  "85fc7bcfaf6ae111f097f0e04165464465736b2031c0e689a40600006602aa3d2b7b9fa27ee402c1d16a01e0",
  "83766bc090f8bb01010101e002c1073f01833d36af8122eb00040383766bc090f8bb0202040183ab1c8eb99f",
  "f5000142626f02c1d16a01e083766bc090f8bb03050501e002c053af833d36af8122eb00080783766bc090f8",
  "bb04060801e0",
]

fn corrected_copy() -> Booklet {
  row = codec.from_hex(corrected_row.join("")) else panic("it's hex")
  bytes.read_row<Booklet>(row) else panic("a row of version 2 has to load")
}

test "a copy saved at version 2 still has to copy what its pages gained, and erase it if it changes" {
  var bowings = saved_score(), booklet = corrected_copy()
  booklet.finish(2, "bo", 1)
  expect booklet.sheets.map(sheet => sheet.status(bowings, :violin_1))
    == [:done, :to_copy, :done, :to_copy]

  bowings.decide(:violin_1, 2, ["up", "", "down", "", "up"], seen: 0)
  if each(false, true) {
    // Its pages still know how old those marks are when they move on.
    booklet.correct(Edition("Urtext", :violin_1, [Page { number: 5, first: 1, last: 8 }], 8))
    expect booklet.start(5, bowings, "ann", Moment.epoch()).erase == [2, 6]
  } else {
    expect booklet.start(2, bowings, "ann", Moment.epoch()).erase == [2]
    expect booklet.start(4, bowings, "ann", Moment.epoch()).erase == [6]
  }
}

// The row of a score of 12 measures, from before a decision had `was`. The concertmaster and then
// the violas settled all of it, with "down" at 2 and at 4, and the concertmaster changed 2 to "up".
const changed_row: List<Text> = [
  "828eb93be2036c6583da23c8311490400101e083da23c8311490400202e0e06583da23c83114904275700303",
  "e083da23c831149044646f776e0202e0e06583da23c8311490400101e083da23c8311490400202e0e06583da",
  "23c831149044646f776e0101e083da23c831149044646f776e0202e0e06583da23c8311490400101e083da23",
  "c8311490400202e0e06583da23c8311490400101e083da23c8311490400202e0e06583da23c8311490400101",
  "e083da23c8311490400202e0e06583da23c8311490400101e083da23c8311490400202e0e06583da23c83114",
  "90400101e083da23c8311490400202e0e06583da23c8311490400101e083da23c8311490400202e0e06583da",
  "23c8311490400101e083da23c8311490400202e0e06583da23c8311490400101e083da23c8311490400202e0",
  "e0",
]

fn changed_score() -> Score {
  row = codec.from_hex(changed_row.join("")) else panic("it's hex")
  bytes.read_row<Score>(row) else panic("an older score has to load")
}

test "an older score has lost the followed mark only where that had already been changed" {
  var bowings = changed_score()
  bowings.decide(:violin_1, 2, ["tied", "", "up"], seen: 0)
  expect bowings.followed(:viola, 2) is none and bowings.followed(:viola, 4) == "down"

  bowings.decide(:viola, 2, ["down"], seen: 4)
  bowings.decide(:violin_1, 2, ["up"], seen: 0)
  expect bowings.followed(:viola, 2) == "tied"
}

// The violas' items as they're sent, from `kind` on.
fn viola_items(bowings: Score) -> List<Text> {
  piece = Piece { title: "Suite", first_rehearsal: time.date(Moment.epoch()), measures: 12 }
  pending.items_for("p", piece, bowings, :viola)
    .map(item => Text(json.encode(item).cut_text(`"kind":`).1 else panic("each has a kind")))
}

test "a measure that had changed in an older score is listed with no `was`, and doesn't match" {
  var bowings = changed_score()
  bowings.decide(:violin_1, 4, ["up"], seen: 0)
  unknown = `"changed","first":2,"last":2,"now":"up","own":"down"}`
  expect viola_items(bowings)
    == [unknown, `"changed","first":4,"last":4,"was":"down","now":"up","own":"down"}`]

  expect bowings.follow(:viola, 1, 12, :match_lead, seen: 4) == 1
  expect viola_items(bowings) == [unknown]
}
