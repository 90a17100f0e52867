// The usual ways to go wrong, and how to tell which of them is behind a mistake. Each slip is a
// wrong method, so it predicts a whole row, and the prediction is compared with hers.
import ./grid { Cell, Row, Step, Week, weeks }
import ./level { Level }
import ./method
import ./part { Rule }
import ./sheet { Sheet }
import ./sizes
import ./slipping { can_slip, explains, gives, link_count, stands_out, would_show }

// `level` is the first at which a slip can be made.
pub table Slip     | level: Level | title: Str {
  counted_once     | 1            | "Shared part counted once"
  quantity_ignored | 1            | "Quantity ignored"
  forgot_stock     | 1            | "Forgotten stock"
  forgot_delivery  | 1            | "Forgotten delivery"
  stock_reused     | 1            | "Stock used twice"
  batch_ignored    | 1            | "Batch size ignored"
  too_few_batches  | 1            | "Too few batches"
  use_not_taken    | 1            | "Use not taken off"
  shifted_later    | 1            | "Order shifted the wrong way"
  not_shifted      | 1            | "Order not shifted"
  wrong_lead       | 1            | "Order shifted by the wrong delay"
  forgot_safety    | 2            | "Safety stock forgotten"
  minimum_ignored  | 2            | "Minimum ignored"
  minimum_as_batch | 2            | "Minimum taken for a batch"
  next_week_missed | 2            | "Next week not covered"
  safety_taken_off | 2            | "Safety stock taken off"
}

// Some slips can be made in several ways, and a part that would show one may hide another.
pub table Way          | slip: Slip {
  one_parent           | :counted_once
  all_but_one_parent   | :counted_once
  largest_parent       | :counted_once
  quantity_ignored     | :quantity_ignored
  no_stock             | :forgot_stock
  no_stock_or_delivery | :forgot_stock
  no_delivery          | :forgot_delivery
  stock_reused         | :stock_reused
  batch_ignored        | :batch_ignored
  one_batch            | :too_few_batches
  rounded_down         | :too_few_batches
  use_not_taken        | :use_not_taken
  shifted_later        | :shifted_later
  not_shifted          | :not_shifted
  a_week_early         | :wrong_lead
  a_week_late          | :wrong_lead
  always_one_week      | :wrong_lead
  always_two_weeks     | :wrong_lead
  no_safety            | :forgot_safety
  minimum_ignored      | :minimum_ignored
  minimum_as_batch     | :minimum_as_batch
  next_week_missed     | :next_week_missed
  safety_taken_off     | :safety_taken_off
}

// The slips that can be made in a row, with the commonest first.
pub fn slips_in(step: Step) -> List<Slip> {
  match step {
    :use => [:counted_once, :quantity_ignored]
    :shortage => [:forgot_stock, :forgot_delivery, :stock_reused, :forgot_safety]
    :arrival => [
      :batch_ignored, :too_few_batches, :minimum_ignored, :minimum_as_batch, :next_week_missed,
    ]
    :closing => [:forgot_stock, :forgot_delivery, :stock_reused, :use_not_taken, :safety_taken_off]
    :order => [:shifted_later, :not_shifted, :wrong_lead]
  }
}

// Returns the ordering rule that a slip is about, if it's about one.
pub table rule_behind(slip: Slip) -> Rule? {
  :batch_ignored or :too_few_batches    => :batches
  :minimum_ignored or :minimum_as_batch => :at_least
  :next_week_missed                     => :two_weeks
  else                                  => none
}

// A row that someone would write by making a slip in one way.
pub data Guess { way: Way, row: Row }

// Whether each guess is what its way gives.
spec fn are_all_slips(found: [Guess], sheet: Sheet, orders: [Row], step: Step) -> Bool {
  every it in found {
    can_slip(it.way, sheet.part, step) and any link in 0..link_count(it.way, sheet.part) {
      gives(it.way, link, sheet, orders, step, it.row)
    }
  }
}

// Whether no way is missing, for any choice of parent.
spec fn has_every_slip(found: [Guess], sheet: Sheet, orders: [Row], step: Step) -> Bool {
  every way: Way {
    if can_slip(way, sheet.part, step) {
      every link in 0..link_count(way, sheet.part) {
        any it in found {
          it.way == way and gives(way, link, sheet, orders, step, it.row)
        }
      }
    }
  }
}

// Returns what each slip would give for a row, from the other figures on her sheet. `orders` has
// her orders for each earlier part.
pub fn guesses(sheet: Sheet, orders: [Row], step: Step) -> List<Guess> {
  claim are_all_slips(result, sheet, orders, step)
  claim has_every_slip(result, sheet, orders, step)

  match step {
    :use => use_guesses(sheet, orders)
    :shortage => shortage_guesses(sheet)
    :arrival => arrival_guesses(sheet)
    :closing => closing_guesses(sheet)
    :order => order_guesses(sheet)
  }
}

fn guess(way: Way, figure: fn(Int) -> Int) -> Guess {
  claim result.way == way and every week in 0..weeks { result.row[week] == figure(week) }

  var row = [0; weeks]
  for week in 0..weeks { row[week] = figure(week) }

  Guess { way, row }
}

fn use_guesses(sheet: Sheet, orders: [Row]) -> List<Guess> {
  claim are_all_slips(result, sheet, orders, :use)
  claim has_every_slip(result, sheet, orders, :use)

  links = sheet.part.goes_into
  var found = List<Guess>()
  if sheet.part.is_shared() {
    // She may count just one parent, leave just one out, or take the largest in each week.
    for at, link in links {
      invariant are_all_slips(found, sheet, orders, :use)
      invariant found.size == 2 * at
      invariant every done in 0..at {
        found[2 * done].way == :one_parent
          and gives(:one_parent, done, sheet, orders, :use, found[2 * done].row)
          and found[2 * done + 1].way == :all_but_one_parent
          and gives(:all_but_one_parent, done, sheet, orders, :use, found[2 * done + 1].row)
      }

      found.push(guess(:one_parent, week => link.call(orders, week)))
      found.push(guess(:all_but_one_parent, week => sheet.demand[week] - link.call(orders, week)))
    }

    found.push(
      guess(:largest_parent, week => links.map(link => link.call(orders, week)).max() else 0)
    )
    prove gives(:largest_parent, 0, sheet, orders, :use, found[found.size - 1].row)
  }

  prove if sizes.is_small(sheet, orders) {
    links.size <= 3 and every link in links {
      every week in 0..weeks { 0 <= orders[link.parent][week] <= 9999 }
    }
  }

  found.push(guess(:quantity_ignored, week => links.sum(link => orders[link.parent][week])))
  prove gives(:quantity_ignored, 0, sheet, orders, :use, found[found.size - 1].row)
  found
}

// A shortage and a closing stock both start from what's available, which she may get wrong in the
// same ways. `figure` is given a week and what she takes to be available in it.
fn balance_guesses(sheet: Sheet, figure: fn(Int, Int) -> Int) -> List<Guess> {
  part = sheet.part
  [
    guess(:no_stock, week => figure(week, part.on_order[week])),
    guess(:no_delivery, week => figure(week, method.opening_stock(part, sheet.figures, week))),
    guess(:no_stock_or_delivery, week => figure(week, 0)),
    guess(:stock_reused, week => figure(week, part.stock + part.on_order[week])),
  ]
}

fn shortage_guesses(sheet: Sheet) -> List<Guess> {
  (part, use) = (sheet.part, sheet.figures.use)
  var found = balance_guesses(sheet, (week, left) => max(use[week] + part.safety - left, 0))
  if part.safety > 0 {
    found.push(guess(:no_safety, week => {
      max(use[week] - method.opening_stock(part, sheet.figures, week) - part.on_order[week], 0)
    }))
  }

  found
}

fn arrival_guesses(sheet: Sheet) -> List<Guess> {
  (shortage, batch) = (sheet.figures.shortage, sheet.part.batch)
  match sheet.part.rule {
    :batches => [
      guess(:batch_ignored, week => shortage[week]),
      guess(:one_batch, week => if shortage[week] > 0 { batch } else { 0 }),
      guess(:rounded_down, week => shortage[week] / batch * batch),
    ]
    :at_least => [
      guess(:minimum_ignored, week => max(shortage[week], 0)),
      guess(:minimum_as_batch, week => method.in_batches(shortage[week], batch)),
    ]
    :two_weeks => [guess(:next_week_missed, week => max(shortage[week], 0))]
  }
}

fn closing_guesses(sheet: Sheet) -> List<Guess> {
  figures = sheet.figures
  var found =
    balance_guesses(sheet, (week, left) => left + figures.arrival[week] - figures.use[week])
  found.push(guess(:use_not_taken, week => {
    sheet.expected(Cell { step: :closing, week }) + figures.use[week]
  }))

  if sheet.part.safety > 0 {
    found.push(guess(:safety_taken_off, week => {
      sheet.expected(Cell { step: :closing, week }) - sheet.part.safety
    }))
  }

  found
}

fn order_guesses(sheet: Sheet) -> List<Guess> {
  lead = sheet.part.lead
  shifts: List<(Way, Int)> = [
    (:shifted_later, -lead),
    (:not_shifted, 0),
    (:a_week_early, lead + 1),
    (:a_week_late, lead - 1),
    (:always_one_week, 1),
    (:always_two_weeks, 2),
  ]
  shifts.map(((way, shift)) => guess(way, week => sheet.figures.arrival.get(week + shift) else 0))
}

// Returns the slip that best explains a mistake, or none if the figure isn't a mistake, or no slip
// gives it.
pub fn diagnose(sheet: Sheet, orders: [Row], cell: Cell) -> Slip? {
  claim if result is not none { sheet.mark(cell) == :mistake }
  claim if result is some(slip) {
    slips_in(cell.step).has(slip)
      and any way: Way { way.slip == slip and explains(way, sheet, orders, cell) }
  }

  ways_behind(sheet, orders, cell).first()?.slip
}

// Returns the ways in which she may have made the slip that best explains a mistake. There are
// several if her row fits them equally well.
pub fn ways_behind(sheet: Sheet, orders: [Row], cell: Cell) -> List<Way> {
  claim if not result.is_empty() { sheet.mark(cell) == :mistake }

  // She's never blamed for a slip that doesn't give the figure that she wrote.
  claim every way in result {
    way.slip == result[0].slip and explains(way, sheet, orders, cell)
  }

  // A row that's right by the system shows no slip, however far her earlier figures are from it.
  claim if sheet.figures.row(cell.step) == sheet.system.row(cell.step) { result.is_empty() }

  claim if result.first()?.slip == :forgot_stock {
    method.opening_stock(sheet.part, sheet.figures, cell.week) > 0
  }

  hers = sheet.figures.row(cell.step)
  if sheet.mark(cell) != :mistake { return [] }
  var likely = guesses(sheet, orders, cell.step)
  spec all = likely
  likely.retain(it => it.row[cell.week] == hers[cell.week])

  // If she starts every week from nothing, a delivery that she drops may equal the safety stock.
  if likely.any(it => it.way == :no_stock_or_delivery and it.row == hers) {
    likely.retain(it => it.way != :safety_taken_off)
  }

  prove every it in likely { all.has(it) and it.row[cell.week] == hers[cell.week] }

  // She can't have forgotten stock in a week that opens with none.
  opening = method.opening_stock(sheet.part, sheet.figures, cell.week)
  if opening == 0 { likely.retain(it => it.way.slip != :forgot_stock) }

  // A way that gives her whole row clears the others, even if there's too little to name it by.
  if likely.any(it => it.row == hers) { likely.retain(it => it.row == hers) }
  likely.retain(it => has_evidence(sheet, cell.step, it))

  prove every it in likely { all.has(it) and it.row[cell.week] == sheet.figures.at(cell) }
  prove every it in likely { explains(it.way, sheet, orders, cell) }
  best = likely.min_by(it => count_differences(it.row, hers)) else return []
  (slip, fewest) = (best.way.slip, count_differences(best.row, hers))

  // Leaving out what's owed has no name, and a slip that fits her row less well isn't to blame.
  if slip == :forgot_stock and opening < 0 { return [] }
  likely
    .filter(it => it.way.slip == slip and count_differences(it.row, hers) == fewest)
    .map(it => it.way)
}

// Whether a row shows that she didn't make a slip in this way.
pub fn rules_out(sheet: Sheet, orders: [Row], step: Step, way: Way) -> Bool {
  claim result == would_show(way, sheet, orders, step)
  claim every guess in guesses(sheet, orders, step) {
    if guess.way == way and guess.row == sheet.figures.row(step) { not result }
  }

  rows = guesses(sheet, orders, step).filter(it => it.way == way)
  prove every it in rows { it.way == way and can_slip(way, sheet.part, step) }
  prove every it in rows {
    any link in 0..link_count(way, sheet.part) { gives(way, link, sheet, orders, step, it.row) }
  }

  prove if would_show(way, sheet, orders, step) {
    not rows.is_empty() and every it in rows {
      any week in 0..weeks { stands_out(it.row[week], sheet, Cell { step, week }) }
    }
  }

  prove if can_slip(way, sheet.part, step) {
    every link in 0..link_count(way, sheet.part) {
      any it in rows { gives(way, link, sheet, orders, step, it.row) }
    }
  }

  not rows.is_empty() and rows.all(it => differs(sheet, step, it.row))
}

fn differs(sheet: Sheet, step: Step, row: Row) -> Bool {
  claim if result { row != sheet.figures.row(step) }
  claim result == any week in 0..weeks { stands_out(row[week], sheet, Cell { step, week }) }

  for week in 0..weeks {
    cell = Cell { step, week }
    if row[week] != sheet.figures.at(cell) and row[week] != sheet.expected(cell) { return true }
  }

  false
}

// Most slips predict plenty of zeros, so a cell that she merely skipped mustn't be blamed on one.
// It takes a wrong figure that isn't zero, except for the slips whose sign is a missing amount.
fn has_evidence(sheet: Sheet, step: Step, candidate: Guess) -> Bool {
  hers = sheet.figures.row(step)
  if candidate.way.slip is :counted_once | :forgot_stock | :forgot_safety {
    return hers.any(figure => figure != 0)
  }

  sheet.mistakes().any(cell => {
    cell.step == step and hers[cell.week] != 0 and hers[cell.week] == candidate.row[cell.week]
  })
}

fn count_differences(a: Row, b: Row) -> Int {
  var count = 0
  for week in 0..weeks {
    if a[week] != b[week] { count += 1 }
  }

  count
}

// The mistakes in one row that have the same cause.
pub data Finding { step: Step, slip: Slip?, cells: List<Cell> }

// Returns her mistakes on a sheet by their cause, starting with the one that she made first.
pub fn findings(sheet: Sheet, orders: [Row]) -> List<Finding> {
  var causes = Map<(Step, Slip?), List<Cell>>()
  for cell in sheet.mistakes() {
    causes.get_or_insert((cell.step, diagnose(sheet, orders, cell)), []).push(cell)
  }

  causes.map((cause, cells) => Finding { step: cause.0, slip: cause.1, cells })
}

// Returns how many figures in a row would give a slip away, because it makes them wrong, and not
// zero, in a way that no other slip does.
pub fn count_giveaways(sheet: Sheet, orders: [Row], step: Step, slip: Slip) -> Int {
  proved require sizes.is_small(sheet, orders)
  claim never panics

  all = guesses(sheet, orders, step)
  var count = 0
  for week in 0..weeks {
    expected = sheet.expected(Cell { step, week })
    is_telling = all.any(mine => {
      mine.way.slip == slip and mine.row[week] != expected and is_distinct(mine, all, week)
    })

    if is_telling { count += 1 }
  }

  count
}

// Whether the first wrong figure that a slip leads to gives it away, whichever way it's made. Her
// sheet is the system's up to there, so the slip is then sure to be named.
pub fn is_given_away_at_once(sheet: Sheet, orders: [Row], step: Step, slip: Slip) -> Bool {
  proved require sizes.is_small(sheet, orders)
  claim never panics

  all = guesses(sheet, orders, step)
  all.filter(mine => mine.way.slip == slip).all(mine => {
    for week in 0..weeks {
      if mine.row[week] != sheet.figures.row(step)[week] { return is_distinct(mine, all, week) }
    }

    false
  })
}

// Whether a guess has a figure that could be neither a blank nor another slip's.
fn is_distinct(mine: Guess, all: [Guess], week: Week) -> Bool {
  figure = mine.row[week]
  figure != 0
    and not all.any(other => other.way.slip != mine.way.slip and other.row[week] == figure)
}
