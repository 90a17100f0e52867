import json
import ./diagnosis
import ./grid { Cell, Row, weeks }
import ./habits { Habit }
import ./level { Level }
import ./mastering { Skill }
import ./method { max_figure }
import ./part { Batch, Part, Quantity, Rule }
import ./problem
import ./samples { level_1_mastered, starting_at }
import ./sheet { Sheet }
import ./slips { Slip, Way }

// Fills in the open sheet in the order of working and hands it in. `figure` is given her sheet as
// it stands, and the cell that she has come to.
fn work_part(edit training: Training, figure: fn(Sheet, Cell) -> Int) {
  at = training.attempt.open_part() else panic("a part is open")
  for cell in grid.working_order {
    written = figure(training.attempt.sheets()[at], cell).clamp(-max_figure, max_figure)
    training.attempt.write(cell, "{written}")
  }

  expect training.hand_in()
}

fn work_product(edit training: Training, figure: fn(Sheet, Cell) -> Int) {
  while training.attempt.open_part() is not none { work_part(edit training, figure) }
}

fn correctly(sheet: Sheet, cell: Cell) -> Int { sheet.expected(cell) }

fn streaks(training: Training) -> List<Int> { training.progress.skills.map(skill => skill.streak) }

test "mastered rows are filled in, until she has them all and plans a product unaided" {
  var training = Training()
  work_product(edit training, correctly)
  expect streaks(training) == [2, 3, 3, 3, 3]

  training.start_next(7)
  expect training.attempt.steps == [:use]
  expect training.stress == Stress { step: :use, slip: :counted_once }

  // The first part isn't shared, so it can't complete the row.
  work_part(edit training, correctly)
  expect streaks(training) == [2, 3, 3, 3, 3]
  work_product(edit training, correctly)
  expect streaks(training) == [3, 3, 3, 3, 3]

  training.start_next(8)
  expect training.attempt.steps == Step.all
  work_part(edit training, (sheet, cell) => {
    if cell == Cell { step: :order, week: 7 } { 5 } else { sheet.expected(cell) }
  })

  training.start_next(9)
  expect training.attempt.steps == [:order]
}

test "a slip holds back only its own row, and the next product is built to catch it" {
  var training = Training()
  work_product(edit training, (sheet, cell) => {
    forgotten = if cell == Cell { step: :closing, week: 0 } { sheet.part.stock } else { 0 }
    sheet.expected(cell) - forgotten
  })

  expect streaks(training) == [2, 3, 3, 0, 3]
  training.start_next(7)
  expect training.attempt.steps == [:use, :closing]
  expect training.stress == Stress { step: :closing, slip: :forgot_stock }
}

// Has her plan the new arrivals correctly for a part that has no stock, and these sales.
fn plan_arrivals(
  edit training: Training,
  batch: Batch,
  sales: [Quantity; weeks],
  rule: Rule = :batches,
) {
  part = Part { kind: :robot, stock: 0, lead: 1, batch, sales, rule }
  training.attempt = Attempt(problem.problem_of([part]), [:arrival])
  work_product(edit training, correctly)
}

test "after too few batches, the row isn't mastered until a shortage has taken more than one" {
  var training = Training()
  work_part(edit training, (sheet, cell) => {
    if cell.step == :arrival { min(sheet.expected(cell), 10) } else { sheet.expected(cell) }
  })

  work_product(edit training, correctly)
  expect training.progress.skill(:arrival).streak == 1

  // The shortages are 10 and 5, then 25 and 5, and then 60.
  plan_arrivals(edit training, 25, [0, 0, 10, 0, 20, 0, 0, 0])
  plan_arrivals(edit training, 30, [0, 0, 25, 0, 10, 0, 0, 0])
  expect training.progress.skill(:arrival).streak == 2
  plan_arrivals(edit training, 25, [0, 0, 60, 0, 0, 0, 0, 0])
  expect training.progress.has_mastered(:arrival)
}

test "the next product is built for an open slip, though another row has a shorter run" {
  var training = Training()
  for step in [Step.shortage, :closing, :order] { training.progress.skill(step).streak = 3 }
  training.progress.skill(:arrival) = Skill { streak: 2, open: [:one_batch] }
  training.start_next(7)
  expect training.attempt.steps == [:use, :arrival]
  expect training.stress == Stress { step: :arrival, slip: :too_few_batches }
}

test "a drill is built for its row's latest open slip, and not for one that has closed" {
  var training = Training()
  training.progress.skill(:closing) = Skill {
    slip: :use_not_taken,
    open: [:stock_reused, :no_delivery],
  }

  training.start_drill(7, :closing)
  expect training.stress == Stress { step: :closing, slip: :forgot_delivery }
}

test "blank sheets master nothing, though their zeros follow from each other" {
  var training = Training()
  work_product(edit training, (_, _) => 0)
  expect streaks(training) == [0, 0, 0, 0, 0]
}

test "a row that she was helped with doesn't count, and nor does one that was filled in" {
  var training = Training()
  training.attempt.note_help(:shortage)
  work_part(edit training, correctly)
  expect streaks(training) == [0, 0, 1, 1, 1]

  training.start_drill(3, :order)
  work_part(edit training, correctly)
  expect streaks(training) == [0, 0, 1, 1, 2]
}

test "whatever she writes, only the figures that she got wrong are mistakes" (
  seed: Int,
  wrong: List<(Cell, i8)>,
  level: Level,
) {
  var training = starting_at(level)
  training.start_next(seed)
  work_product(edit training, (sheet, cell) => {
    sheet.expected(cell) + wrong.sum(it => if it.0 == cell { Int(it.1) } else { 0 })
  })

  for sheet in training.attempt.sheets() {
    expect sheet.mistakes().all(cell => wrong.any(it => it.0 == cell))
  }
}

// Has a trainee with these habits work the open sheet. Returns whether the page names the first
// habit's slip on it.
fn work_by_habit(edit training: Training, hers: [Habit]) -> Bool {
  at = training.attempt.open_part() else panic("a part is open")
  orders = attempt.orders_of(training.attempt.sheets())
  work_part(edit training, (sheet, cell) => habits.written(hers, sheet, orders, cell))
  diagnosis.findings(training.attempt.sheets()[at], orders).any(finding => {
    finding.step == hers[0].step and finding.slip == hers[0].slip
  })
}

test "after any slip on one sheet, the system's figures below it cost her nothing" (
  habit: Habit,
  seed: Int,
  is_drill: Bool,
  level: Level,
) {
  set_time_limit(120s)
  var training = starting_at(level)
  if is_drill { training.start_drill(seed, habit.step) } else { training.start_next(seed) }
  _ = work_by_habit(edit training, [habit])
  while training.attempt.open_part() is some(at) {
    system = copy training.attempt.problem.items[at].figures
    before = streaks(training)
    work_part(edit training, (_, cell) => system.at(cell))
    for step in Step.all.filter(it => system.row(it) != [0; weeks]) {
      expect not training.attempt.sheets()[at].marks(step).has(:mistake)
      expect streaks(training)[Int(step)] >= before[Int(step)]
    }
  }
}

// Plays her through the first product and one more for each of `drills`, where none stands for
// "Next product". Returns whether the first habit's row is ever mastered after its slip is named.
fn is_wrongly_mastered(hers: [Habit], seed: Int, drills: [Step?], level: Level) -> Bool {
  var training = starting_at(level), was_named = false
  for round in 0..=drills.size {
    while training.attempt.open_part() is not none {
      if work_by_habit(edit training, hers) { was_named = true }
      if was_named and training.progress.has_mastered(hers[0].step) { return true }
    }

    drill = drills.get(round) else break
    if drill is some(step) {
      training.start_drill(seed +% round, step)
    } else {
      training.start_next(seed +% round)
    }
  }

  false
}

test "nobody who keeps a slip that has been named sees its row mastered in five products" {
  set_time_limit(120s)
  level: Level = each(1, 2)
  fooled = habits.at_level(level).filter(habit => {
    List
      .filled_by(8, it => 10 * it)
      .any(seed => is_wrongly_mastered([habit], seed, [none; 4], level))
  })

  expect fooled.map(habit => habit.name) == []
}

type Drills = List<Step?> where it.size <= 5

test "nobody who keeps a named slip masters its row with a second slip, or by drilling" (
  habit: Habit,
  other: Habit,
  seed: Int,
  drills: Drills,
  level: Level,
) {
  set_time_limit(120s)
  expect not is_wrongly_mastered([habit, other], seed, drills, level)
}

// Whether it's true to tell a trainee with this habit that she made a slip on a sheet. It also is
// if someone with that slip would have written the very same row, since nothing tells them apart.
fn is_fair(slip: Slip, habit: Habit, sheet: Sheet, orders: [Row]) -> Bool {
  forgets_both = habit is :shortage_without_either | :closing_without_either
  if slip == habit.slip or (forgets_both and slip == :forgot_delivery) { return true }
  Habit.all.any(other => {
    other.step == habit.step
      and other.slip == slip
      and List.filled_by(weeks, week => other.figure(sheet, orders, week))
        == sheet.figures.row(habit.step)
  })
}

// Has her keep these habits through a product, and returns the slips that she's unfairly told of.
fn unfair_blame(hers: [Habit], seed: Int, level: Level) -> List<Slip> {
  var training = starting_at(level)
  training.start_next(seed)
  while training.attempt.open_part() is not none { _ = work_by_habit(edit training, hers) }

  sheets = training.attempt.sheets()
  orders = attempt.orders_of(sheets)
  sheets.flat_map(sheet => diagnosis.findings(sheet, orders).filter_map(finding => {
    slip = try finding.slip
    habit = hers.first_where(it => it.step == finding.step) else return slip
    if is_fair(slip, habit, sheet, orders) { none } else { slip }
  }))
}

test "nobody who keeps a habit is told of a slip that she doesn't make" {
  set_time_limit(120s)
  level: Level = each(1, 2)
  for habit in habits.at_level(level) {
    for seed in 0..12 {
      expect (habit, seed, unfair_blame([habit], seed, level)) == (habit, seed, [])
    }
  }
}

test "nobody who keeps two habits is told of a slip that she doesn't make" (
  habit: Habit,
  other: Habit,
  seed: Int,
  level: Level,
) {
  set_time_limit(120s)
  expect unfair_blame([habit, other], seed, level) == []
}

// Opens a slip in every way that it can be made, and has her plan the product that's built for it.
// Returns the ways that are still open.
fn left_open(stress: Stress, seed: Int, level: Level = 1) -> List<Way> {
  var training = starting_at(level)
  training.progress.skill(stress.step) = Skill {
    slip: stress.slip,
    open: Way.all.filter(way => way.slip == stress.slip),
  }

  training.start_next(seed)
  expect training.stress == stress
  work_product(edit training, correctly)
  training.progress.skill(stress.step).open_ways()
}

test "a product closes taking the largest parent, though parents don't always order in one week" {
  expect left_open(Stress { step: :use, slip: :counted_once }, 16) == []
}

test "a product that's built for an open slip, planned correctly and unaided, closes it" (
  seed: Int,
  level: Level,
) {
  set_time_limit(120s)
  for step in Step.all {
    for slip in slips.slips_in(step).filter(it => it.level <= level) {
      expect left_open(Stress { step, slip }, seed, level: level) == []
    }
  }
}

// The page saved this on the first product's second sheet, before `is_sound` covered shortages.
const saved_work: Str = embed "golden/training.json"

test "work that an earlier page saved is read as it was, and only gains the new fields" {
  training = json.decode_saved<Training>(saved_work)
  expect training.attempt.problem.items[1].figures.shortage == [0, 0, 0, 0, 0, 10, 55, 0]
  expect training.attempt.sheets()[0].mistakes() == [Cell { step: :arrival, week: 7 }]
  expect training.attempt.draft.texts.use[3] == "2." and training.attempt.draft.helped == [:use]
  expect training.progress.skill(:arrival).open_ways() == [:one_batch]
  var saved_again = json.encode(training)
  for added in [`,"safety":0,"rule":"batches"`, `,"untried":[]`, `,"level":1`] {
    saved_again = saved_again.replace(added, "")
  }

  expect saved_again == saved_work.trim()
}

// Has her keep a habit through a drill that's built for its slip, with her own orders going down
// the product. Returns whether the page names the slip.
fn is_named_in_drill(habit: Habit, seed: Int, level: Level = 1) -> Bool {
  var training = starting_at(level), was_named = false
  training.progress.skill(habit.step).slip = habit.slip
  training.progress.skill(habit.step).untried = []
  training.start_drill(seed, habit.step)
  while training.attempt.open_part() is not none {
    if work_by_habit(edit training, [habit]) { was_named = true }
  }

  was_named
}

test "a drill that's built for her slip names it" (habit: Habit, seed: Int, level: Level) {
  set_time_limit(120s)
  expect is_named_in_drill(habit, seed, level: max(level, habit.slip.level))
}

test "a drill names rounding down, though that could leave just zeros and the system's figures" {
  expect is_named_in_drill(:rounds_down, each(158, 314, 2923, 22075, 22980, 28485))
}

test "once she has mastered every row, products stress each in turn" {
  var training = Training(), stressed = List<Step?>()
  for step in Step.all { training.progress.skill(step).streak = 3 }
  for seed in 0..5 {
    training.start_next(seed)
    stressed.push(training.stress?.step)
  }

  expect Step.all.all(step => stressed.has(step))
}

type Move =
  | write(Cell, i16)
  | scribble(Cell, Text)
  | help(Step)
  | hand_in
  | next(Int)
  | drill(Int, Step)

type Moves = List<Move> where it.size <= 30

test "whatever she does, what's saved is read back as it was" (moves: Moves, level: Level) {
  set_time_limit(120s)
  var training = starting_at(level)
  for move in moves {
    match move {
      :write(cell, figure) => training.attempt.write(cell, "{figure}")
      :scribble(cell, text) => training.attempt.write(cell, text)
      :help(step) => training.attempt.note_help(step)
      :hand_in => _ = training.hand_in()
      :next(seed) => training.start_next(seed)
      :drill(seed, step) => training.start_drill(seed, step)
    }

    expect json.decode_saved<Training>(json.encode(training)) == training
  }
}

// Marking isn't proved free of overflow, and filled rows multiply her figures on the way down.
test "the largest figures are marked all the way down a product, whichever row is hers" {
  (step, figure) = (each(Step.all), each(-max_figure, max_figure))
  var training = starting_at(each(1, 2))
  training.start_drill(16, :use)
  training.attempt = Attempt(training.attempt.problem, [step])
  var runs_left = streaks(training)
  runs_left[Int(step)] = 0
  work_product(edit training, (_, _) => figure)
  sheets = training.attempt.sheets()
  expect sheets.any(sheet => not diagnosis.findings(sheet, attempt.orders_of(sheets)).is_empty())
  expect streaks(training) == runs_left
}

test "level 1 gives the products that it gave before there were levels" {
  var training = Training()
  work_product(edit training, correctly)
  training.start_next(7)
  work_product(edit training, correctly)
  expect training == json.decode_saved<Training>(level_1_mastered)
}

test "level 2 can be taken only once, and only with every row mastered" {
  var beginner = Training()
  work_product(edit beginner, correctly)
  var further = starting_at(2)
  expect streaks(further) == [3, 0, 0, 0, 3]
  work_product(edit further, correctly)
  expect streaks(further) == [3, 3, 3, 3, 3]

  before = each(beginner, further)
  var after = copy before
  after.start_level_2()
  expect after == before
}

test "going on to level 2 doesn't reopen the last slip that an older page saved" {
  var training = Training()
  for step in Step.all {
    training.progress.skill(step) = Skill { streak: 3, slip: slips.slips_in(step)[0] }
  }

  training.start_level_2()
  expect training.progress.skills.all(skill => skill.open_slip() is none)
}

test "the level 2 bicycle has the first one's parts, counts, delays, deliveries and customers" {
  (first, second) = (Training().attempt.problem.parts(), level_2_bicycle.parts())
  expect suits(2, second) and second.size == first.size
  for at, part in second {
    expect Part {
      ..part,
      safety: 0,
      rule: :batches,
      stock: first[at].stock,
      batch: first[at].batch,
    } == first[at]
  }
}

// Plans the level 2 bicycle with no mistake, but with help on the wheels' new arrivals.
fn with_minimums_untried() -> Training {
  var training = starting_at(2)
  work_part(edit training, correctly)
  training.attempt.note_help(:arrival)
  work_product(edit training, correctly)
  expect streaks(training) == [3, 3, 2, 3, 3]
  expect training.progress.skill(:arrival).untried == [:minimum_ignored, :minimum_as_batch]
  training
}

test "no number of right parts under the other rules masters a row that has yet to meet a minimum" {
  var training = with_minimums_untried()
  for _ in 0..3 {
    for rule in [Rule.batches, :two_weeks] {
      plan_arrivals(edit training, 25, [0, 0, 10, 60, 0, 30, 0, 0], rule: rule)
    }
  }

  expect streaks(training)[2] == 2

  // Each of these would show just one of the two slips.
  plan_arrivals(edit training, 25, [0, 0, 10, 0, 0, 0, 0, 0], rule: :at_least)
  expect streaks(training)[2] == 2
  plan_arrivals(edit training, 25, [0, 0, 30, 0, 0, 0, 0, 0], rule: :at_least)
  expect streaks(training)[2] == 3
}

test "a product or a drill is built for an untried slip, and planning it tries that" (
  seed: Int,
  is_drill: Bool,
) {
  var training = with_minimums_untried()
  training.progress.skill(:arrival).slip = :batch_ignored
  if is_drill { training.start_drill(seed, :arrival) } else { training.start_next(seed) }
  expect training.stress == Stress { step: :arrival, slip: :minimum_ignored }
  expect training.attempt.problem.items.any(item => {
    item.part.rule == :at_least and item.figures.shortage.any(it => 0 < it < item.part.batch)
  })

  work_product(edit training, correctly)
  expect not training.progress.skill(:arrival).untried.has(:minimum_ignored)
}

test "an open slip is built for before an untried one" {
  var training = with_minimums_untried()
  training.progress.skill(:arrival).open = [:one_batch]
  training.start_next(7)
  expect training.stress == Stress { step: :arrival, slip: :too_few_batches }
}

test "nobody who keeps one of the new slips masters its row, whether or not it's ever named" (
  seed: Int,
) {
  set_time_limit(120s)
  for habit in Habit.all.filter(it => it.slip.level == 2) {
    var training = starting_at(2)
    for round in 0..3 {
      training.start_next(seed +% round)
      while training.attempt.open_part() is not none {
        _ = work_by_habit(edit training, [habit])
        expect not training.progress.has_mastered(habit.step)
      }
    }
  }
}

test "leaving out a delivery that equals the safety stock isn't called taking that off" {
  expect unfair_blame([:closing_without_either], each(50, 57, 63), 2) == []
}

test "a drill names a slip in the shortages, though that could leave her with zeros for mistakes" {
  expect is_named_in_drill(:shortage_from_first_stock, each(2594, 6766, 19295), level: 2)
  expect is_named_in_drill(:shortage_without_safety, 12964, level: 2)
}
