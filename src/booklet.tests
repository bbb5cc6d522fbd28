// Compares the score and the copies with a model that keeps flags where they keep revisions. The
// model also has real paper, on which the helpers do just what their jobs tell them.
import ./edition { Pages }
import ./score { How, Mark, Measure, Pending }
import ./sheet { Status }

// Six measures, two sections and two marks, so that steps often meet.
const measure_count = 6

fn all_bars() -> List<Int> { List.filled_by(measure_count, i => i + 1) }

type Bar = Int where 1 <= it <= measure_count
type Stroke = unmarked | down | up
type PageIndex = Int where 0 <= it < 16  // Four copies have up to four pages each. It wraps around.
type Helper = ann | bo

type Step =
  | decide(is_concertmaster: Bool, first: Bar, strokes: List<Stroke>)
  | confirm_all(is_concertmaster: Bool)
  | read_lead
  | follow_from_memory(first: Bar, strokes: List<Stroke>)
  | follow(one_end: Bar, other_end: Bar, how: How, is_from_memory: Bool)
  | start(PageIndex, Helper)
  | finish(PageIndex)
  | give_up(PageIndex, strokes_made: u8)
  | send_back(PageIndex, slip: Bar)
  | catch_up
  | lend_or_return(PageIndex)
  | correct(PageIndex, breaks: List<Break>, whose_work: u8)

// A page ends with that measure. The next may begin with it too, and may skip a number.
data Break { after: Bar, is_split: Bool, skips_number: Bool }

// Whether there may be pencil over a measure, and if so whether that may have to be erased.
type Wear = untouched | touched | outdated

data ModelPage {
  booklet_at: Size,
  section: Section,
  page: Page,
  paper: Map<Int, Text> = Map(),
  is_touched: Bool = false,  // by anyone, including whoever had the copy before
  was_claimed: Bool = false,
  is_copied: Bool = false,
  outdated: Set<Int> = Set(),  // the measures that have changed under its pencil
  // The measures that it has gained since the last job that was finished.
  gained: Map<Int, Wear> = Map(),
  had_unknown_marks: Bool = false,  // or has gained a measure from a page that had
  is_sent_back: Bool = false,       // since it was last finished
  held: ModelClaim? = none,
}

data ModelClaim { helper: Helper, job: Job, revision: Revision, overtaken: Set<Int> = Set() }

fn ModelPage.distrust(edit self) {
  @is_touched = true
  @outdated = Set.of(all_bars())
  @had_unknown_marks = true
}

type World {
  bowings: Score = Score(measure_count),
  booklets: List<Booklet> = [],
  // The model.
  marks: Map<(Section, Int), Text> = Map(),
  settled: Set<(Section, Int)> = Set(),
  followed: Map<Int, Text> = Map(),  // the concertmaster's mark when the violas last settled a bar
  pages: List<ModelPage> = [],
  at_home: Set<Size> = Set(),
  hired: Set<Size> = Set(),
  // each copy's measures that a page with unknown marks listed
  distrusted: Set<(Size, Int)> = Set(),
  had_slips: Set<Size> = Set(),  // the copies in which a page was ever sent back
  // Each copy's measures that a helper has ever been given, and whether they've changed since.
  given: Map<(Size, Int), Bool> = Map(),
  last_read: Reading = Reading {},
}

// The revision at which the violas' leader read the concertmaster's marks, and the measures on
// which those have changed since.
data Reading { revision: Revision = 0, missed: Set<Int> = Set() }

fn World.read_lead(self) -> Reading { Reading { revision: @bowings.revision } }

// Each section's second copy splits a measure between its pages, and comes with someone else's
// marks.
fn new_world() -> World {
  var world = World {}
  world.add_copy(:violin_1, 2, 3, has_old_marks: false)
  world.add_copy(:violin_1, 4, 4, has_old_marks: true)
  world.add_copy(:viola, 3, 4, has_old_marks: false)
  world.add_copy(:viola, 2, 2, has_old_marks: true)
  world
}

fn World.add_copy(edit self, section: Section, end: Measure, next: Measure, has_old_marks: Bool) {
  pages: List<Page> = [
    Page { number: 1, first: 1, last: end },
    Page { number: 2, first: next, last: measure_count },
  ]
  for page in pages {
    var model = ModelPage { booklet_at: @booklets.size, section, page }
    if has_old_marks {
      model.paper[page.last] = "another orchestra's"
      model.distrust()
      @hired.add(@booklets.size)
    }

    @pages.push(model)
  }

  @booklets.push(
    Booklet("Desk", "e", Edition("Urtext", section, pages, measure_count), has_old_marks)
  )
}

// ## What the model expects

fn ModelPage.bars(self) -> List<Int> { all_bars().filter(bar => @page.first <= bar <= @page.last) }

fn World.is_settled(self, model: ModelPage) -> Bool {
  model.bars().all(bar => @settled.has((model.section, bar)))
}

fn ModelPage.wear(self, bar: Int) -> Wear {
  if @gained.get(bar) is some(wear) {
    return if @had_unknown_marks { :outdated } else { wear }
  }

  if @outdated.has(bar) { :outdated } else if @is_touched { :touched } else { :untouched }
}

fn ModelPage.is_outdated(self) -> Bool { @bars().any(bar => @wear(bar) is :outdated) }

fn World.is_stale(self, model: ModelPage) -> Bool {
  model.is_outdated() or model.bars().any(bar => {
    model.wear(bar) is :touched and not @settled.has((model.section, bar))
  })
}

fn World.need(self, model: ModelPage) -> Status {
  if not @is_settled(model) { return :waiting }
  if model.is_outdated() { return :to_erase }
  lacks_mark = model.gained.any((bar, _) => @marks.get((model.section, bar)) != "")
  if model.is_copied and not lacks_mark { :done } else { :to_copy }
}

fn World.status(self, model: ModelPage) -> Status {
  if model.held is none { @need(model) } else { :claimed }
}

fn World.has_right_marks(self, model: ModelPage) -> Bool {
  model.bars().all(bar => @marks.get((model.section, bar)) == (model.paper.get(bar) else ""))
}

fn World.pending(self, section: Section, bar: Int) -> Pending? {
  could_settle = section is :violin_1 or @settled.has((:violin_1, bar))
  if @settled.has((section, bar)) or not could_settle { return none }
  if @marks.has((section, bar)) { :changed } else { :new }
}

fn World.is_clean(self, at: Size) -> Bool { not @hired.has(at) and not @had_slips.has(at) }

// Whether a helper was given the measure, on any page, and it has since been changed or unsettled.
fn World.may_be_outdated(self, model: ModelPage, bar: Int) -> Bool {
  @given.get((model.booklet_at, bar)) is some(has_changed)
    and (has_changed or not @settled.has((model.section, bar)))
}

fn World.check(self) {
  for bar in 1..=measure_count {
    expect @bowings.followed(:viola, bar) == @followed.get(bar)
    for section in [Section.violin_1, :viola] {
      expect @bowings.mark(section, bar) == @marks.get((section, bar))
      expect @bowings.pending(section, bar) == @pending(section, bar)
    }
  }

  for at, booklet in @booklets {
    models = @pages.filter(model => model.booklet_at == at)
    statuses = booklet.sheets.map(sheet => sheet.status(@bowings, booklet.section))
    expect statuses == models.map(model => @status(model))
    expect booklet.sheets.map(sheet => sheet.page) == models.map(model => model.page)
    for model in models {
      if @status(model) is :done { expect @has_right_marks(model) }
    }

    for i, model in models {
      if @is_clean(at) and booklet.sheets[i].is_stale(@bowings, booklet.section) {
        expect model.bars().any(bar => @may_be_outdated(model, bar))
      }
    }

    standing = booklet.standing(@bowings)
    expect (standing is :ready) == statuses.all(status => status is :done)
    expect (standing is :stale) == models.any(model => @is_stale(model))
    if standing is :ready { expect models.all(model => @has_right_marks(model)) }

    open = models.filter(model => @status(model) is :to_copy | :to_erase and not @at_home.has(at))
    expect booklet.offers(@bowings).map(offer => (offer.page, offer.task is :erasing))
      == open.map(model => (model.page, model.is_outdated()))
  }
}

// The latest decision has changed that section's marks on these measures.
fn World.check_reopened(self, section: Section, changed: [Int]) {
  for model in @pages {
    is_followed = section == model.section or section is :violin_1
    is_changed = is_followed and model.bars().any(bar => changed.has(bar))
    sheet = @booklets[model.booklet_at].sheet(model.page.number) else panic("it has that page")
    expect sheet.is_reopened(@bowings, model.section, since: @bowings.revision - 1)
      == (model.was_claimed and is_changed)
  }
}

// ## The steps, each taken in both

fn World.decide(edit self, section: Section, first: Bar, marks: [Mark], reading: Reading) {
  bars = List.filled_by(marks.size, i => first + i)
  can_follow = bars.all(bar => @settled.has((:violin_1, bar)) and not reading.missed.has(bar))
  is_allowed = bars.all(bar => bar <= measure_count) and (section is :violin_1 or can_follow)
  is_accepted = {
    @bowings.decide(section, first, marks, seen: reading.revision)
    true
  } catch _ {
    false
  }

  expect is_accepted == is_allowed
  if is_allowed {
    @settle(section, bars.map(bar => (bar, Text(marks[bar - first]))))
  }
}

fn World.follow(edit self, first: Bar, last: Bar, how: How, reading: Reading) {
  bars = all_bars().filter(bar => first <= bar <= last and @pending(:viola, bar) is not none)
  before = copy @bowings
  if bars.any(bar => reading.missed.has(bar)) {
    expect @bowings.follow(:viola, first, last, how, reading.revision) fails :lead_not_seen
    expect @bowings == before
    return
  }

  changed = bars.filter(bar => @pending(:viola, bar) == :changed)
  (chosen, source) = match how {
    :take_lead => (bars, Section.violin_1)
    :keep_own => (changed, Section.viola)
    :match_lead =>
      (changed.filter(bar => @marks.get((:viola, bar)) == @followed.get(bar)), Section.violin_1)
  }

  expect @bowings.follow(:viola, first, last, how, reading.revision) == chosen.size
  if chosen.is_empty() {
    expect @bowings == before
    return
  }

  expect @bowings.revision == before.revision + 1
  @settle(:viola, chosen.map(bar => (bar, copy @marks[(source, bar)])))
}

// The score has just accepted these marks, in one decision.
fn World.settle(edit self, section: Section, marks: [(Int, Text)]) {
  changed = marks.filter(((bar, mark)) => @marks.get((section, bar)) != mark)
  @check_reopened(section, changed.map(((bar, _)) => bar))

  for (bar, mark) in marks {
    @settled.add((section, bar))
    if section is :viola { @followed[bar] = @marks[(:violin_1, bar)] }
    if @marks.get((section, bar)) == mark { continue }
    @marks[(section, bar)] = mark
    if section is :violin_1 {
      _ = @settled.swap_remove((:viola, bar))
      @last_read.missed.add(bar)
    }

    for at, booklet in @booklets {
      if booklet.section == section and @given.has((at, bar)) { @given[(at, bar)] = true }
    }

    for edit model in @pages {
      if model.section != section { continue }
      if model.is_touched { model.outdated.add(bar) }
      if model.gained.get(bar) == :touched { model.gained[bar] = :outdated }
      if edit model.held is some(held) { held.overtaken.add(bar) }
    }
  }
}

fn World.start(edit self, index: PageIndex, helper: Helper) {
  model = copy @pages[index]
  job = some(
    @booklets[model.booklet_at].start(model.page.number, @bowings, helper.name, Moment.epoch())
  ) catch _ {
    none
  }

  is_free = (model.held?.helper else helper) == helper and not @at_home.has(model.booklet_at)
  has_job = @need(model) is :to_copy | :to_erase or (model.held is not none and @is_settled(model))
  expect (job is not none) == (is_free and has_job)

  if job is some(given) {
    expect given.write.all(item => model.bars().has(item.measure))
    expect given.erase.map(bar => Int(bar))
      == model.bars().filter(bar => model.wear(bar) is :outdated)
    if model.is_sent_back {
      expect given.erase.map(bar => Int(bar)) == model.bars()
      expect given.write.map(item => Int(item.measure))
        == model.bars().filter(bar => @marks.get((model.section, bar)) != "")
    }

    if @is_clean(model.booklet_at) { expect given.erase.all(bar => @may_be_outdated(model, bar)) }
    for bar in model.bars() { _ = @given.get_or_insert((model.booklet_at, bar), false) }

    @pages[index].held = ModelClaim { helper, job: given, revision: @bowings.revision }
    @pages[index].is_touched = true
    @pages[index].was_claimed = true
    for bar, wear in model.gained {
      if wear is :untouched { @pages[index].gained[bar] = :touched }
    }
  }
}

// Does the first few strokes of a job, with the eraser and then with the pencil. A mark that's
// written over a different one is illegible.
fn ModelPage.work(edit self, job: Job, strokes: Int) {
  for bar in job.erase.first_items(strokes) { _ = @paper.swap_remove(bar) }
  for item in job.write.first_items(max(strokes - job.erase.size, 0)) {
    is_clear = (@paper.get(item.measure) else item.mark) == item.mark
    @paper[item.measure] = if is_clear { item.mark } else { "illegible" }
  }
}

fn World.finish(edit self, index: PageIndex) {
  edit model = @pages[index]
  held = model.held.take() else return
  model.work(held.job, strokes: 2 * measure_count)
  model.is_copied = true
  model.is_sent_back = false
  model.outdated = held.overtaken
  model.gained = Map()
  @booklets[model.booklet_at].finish(model.page.number, held.helper.name, held.revision)
}

fn World.give_up(edit self, index: PageIndex, strokes: Int) {
  edit model = @pages[index]
  held = model.held.take() else return
  model.work(held.job, strokes)
  @booklets[model.booklet_at].release(sheet => sheet.page == model.page)
}

// Someone finds a wrong mark over that measure. If it's on another page, they send this one back
// for nothing.
fn World.send_back(edit self, index: PageIndex, slip: Bar) {
  edit model = @pages[index]
  edit booklet = @booklets[model.booklet_at]
  if model.held is not none {
    expect booklet.send_back(model.page.number) fails :in_use
    return
  }

  if model.bars().has(slip) { model.paper[slip] = "a slip" }
  model.distrust()
  model.is_sent_back = true
  @had_slips.add(model.booklet_at)
  booklet.send_back(model.page.number)
}

fn World.lend_or_return(edit self, at: Size) {
  if @at_home.has(at) {
    _ = @at_home.swap_remove(at)
    @booklets[at].take_back()
  } else if @pages.any(model => model.booklet_at == at and model.held is not none) {
    expect @booklets[at].lend("Ines") fails InUse {}
  } else {
    @at_home.add(at)
    @booklets[at].lend("Ines")
  }
}

fn pages_with(breaks: [Break]) -> List<Page> {
  var pages = List<Page>(), next = Page { number: 1, first: 1, last: measure_count }
  for cut in breaks.first_items(3).sorted_by(it => it.after) {
    if not (next.first <= cut.after < measure_count) { continue }
    pages.push(Page { ..next, last: cut.after })
    next.number += if cut.skips_number { 2 } else { 1 }
    next.first = if cut.is_split { cut.after } else { cut.after + 1 }
  }

  pages + [next]
}

// What may be over the measure, on whichever page of that copy it is.
fn World.wear(self, at: Size, bar: Int) -> Wear {
  if @distrusted.has((at, bar)) or @given.get((at, bar)) == true { return :outdated }
  if @given.has((at, bar)) { :touched } else { :untouched }
}

// A measure that was listed on the wrong page has what that page's helpers did to it, if their work
// strayed onto the page where it really is. Otherwise it has what the copy came with. Each half of
// a split measure has its own paper, and a page that changes may turn out to have either, or one
// that wasn't listed.
fn World.correct(edit self, at: Size, pages: Pages, whose_work: Int) {
  earlier = @pages.filter(model => model.booklet_at == at)
  if earlier.any(model => model.held is not none and not pages.has(model.page)) {
    expect @booklets[at].check_correction(pages) fails HeldPage { .. }
    return
  }

  @booklets[at].check_correction(pages)
  for model in earlier.filter(it => it.had_unknown_marks) {
    for bar in model.bars() { @distrusted.add((at, bar)) }
  }

  section = @booklets[at].section
  @pages.retain(model => model.booklet_at != at)
  for page in pages {
    known = earlier.first_where(it => it.page.number == page.number)
    var model = ModelPage { ..(known else ModelPage { booklet_at: at, section, page }), page }
    bars = model.bars()
    model.gained.retain((bar, _) => bars.has(bar))
    for bar in bars {
      givers = earlier.filter(it => it.bars().has(bar))
      is_new = known?.bars().has(bar) != true
      is_split = givers.size > 1 or pages.count(it => it.first <= bar <= it.last) > 1
      if known?.page == page { continue }
      if is_new or is_split or model.gained.has(bar) { model.gained[bar] = @wear(at, bar) }

      if not (is_new or is_split) { continue }
      if givers.any(it => it.had_unknown_marks) { model.had_unknown_marks = true }
      _ = model.paper.swap_remove(bar)
      if @hired.has(at) { model.paper[bar] = "another orchestra's" }
      if givers.get(whose_work % 3)?.paper.get(bar) is some(mark) { model.paper[bar] = mark }
    }

    @pages.push(model)
  }

  before = copy @booklets[at]
  @booklets[at].correct(Edition("Urtext", section, pages, measure_count))
  for sheet in before.sheets {
    if pages.has(sheet.page) { expect @booklets[at].sheets.has(sheet) }
  }
}

fn marks_of(strokes: [Stroke]) -> List<Mark> {
  strokes.first_items(3).map(it => Mark(if it is :unmarked { "" } else { it.name }))
}

fn World.take_step(edit self, step: Step) {
  match step {
    :decide(is_concertmaster, first, strokes) => {
      section: Section = if is_concertmaster { :violin_1 } else { :viola }
      @decide(section, first, marks_of(strokes), @read_lead())
    }
    :read_lead => @last_read = @read_lead()
    :follow_from_memory(first, strokes) => @decide(:viola, first, marks_of(strokes), @last_read)
    :follow(one_end, other_end, how, is_from_memory) => {
      reading = if is_from_memory { copy @last_read } else { @read_lead() }
      @follow(min(one_end, other_end), max(one_end, other_end), how, reading)
    }
    :confirm_all(is_concertmaster) => {
      section: Section = if is_concertmaster { :violin_1 } else { :viola }
      @decide(
        section,
        1,
        List.filled_by(measure_count, i => Mark(@marks.get((section, i + 1)) else "")),
        @read_lead(),
      )
    }
    :start(index, helper) => @start(index % @pages.size, helper)
    :finish(index) => @finish(index % @pages.size)
    :give_up(index, strokes_made) => @give_up(index % @pages.size, strokes_made % 6)
    :send_back(index, slip) => @send_back(index % @pages.size, slip)
    :catch_up => for index in 0..@pages.size {
      @finish(index)
      @start(index, :ann)
      @finish(index)
    }
    :lend_or_return(index) => @lend_or_return(index % @booklets.size)
    :correct(index, breaks, whose_work) =>
      @correct(index % @booklets.size, pages_with(breaks), whose_work)
  }

  @check()
}

test "the copies agree with the model, and a ready one has the right marks on paper" (
  steps: List<Step>,
) {
  var world = new_world()

  // Random steps seldom settle a whole page, so most runs begin with marks to copy, or with them
  // already copied, perhaps on just the first pages.
  stage = each(0..4)
  if stage >= 1 {
    marks: List<Mark> = ["down", "", "up", "down", "", "up"]
    for section in [Section.violin_1, :viola] {
      world.decide(section, 1, if stage == 3 { marks[..3] } else { marks }, world.read_lead())
    }

    world.take_step(:read_lead)
  }

  if stage >= 2 { world.take_step(:catch_up) }

  for step in steps { world.take_step(step) }

  // Whatever has happened, the work on offer is enough to get every copy ready.
  for at in world.at_home.keys() { world.lend_or_return(at) }
  for step in [Step.confirm_all(true), :confirm_all(false), :catch_up] { world.take_step(step) }
  expect world.booklets.all(booklet => booklet.standing(world.bowings) is :ready)
}
