// What her row says about her slips, when it's compared with the row that each would give.
import ./grid { Cell, Row, Step, weeks }
import ./guesses { Guess, guesses }
import ./method
import ./sheet { Sheet }
import ./slipping { can_slip, explains, gives, link_count, stands_out, would_show }
import ./slips { Slip, Way, slips_in }

// Returns the slip that best explains a mistake, or none if the figure isn't a mistake, or no slip
// gives it.
pub fn diagnose(sheet: Sheet, orders: [Row], cell: Cell) -> Slip? {
  claim if result is not none { sheet.mark(cell) == :mistake }
  claim if result is some(slip) {
    slips_in(cell.step).has(slip)
      and any way: Way { way.slip == slip and explains(way, sheet, orders, cell) }
  }

  ways_behind(sheet, orders, cell).first()?.slip
}

// Returns the ways in which she may have made the slip that best explains a mistake. There are
// several if her row fits them equally well.
pub fn ways_behind(sheet: Sheet, orders: [Row], cell: Cell) -> List<Way> {
  claim if not result.is_empty() { sheet.mark(cell) == :mistake }

  // She's never blamed for a slip that doesn't give the figure that she wrote.
  claim every way in result {
    way.slip == result[0].slip and explains(way, sheet, orders, cell)
  }

  // A row that's right by the system shows no slip, however far her earlier figures are from it.
  claim if sheet.figures.row(cell.step) == sheet.system.row(cell.step) { result.is_empty() }

  claim if result.first()?.slip == :forgot_stock {
    method.opening_stock(sheet.part, sheet.figures, cell.week) > 0
  }

  // Of the ways that could have given her figure, the one that fits her row best is to blame. If
  // that can't be named then none is, so a mistake is never put down to the next best.
  if sheet.mark(cell) != :mistake { return [] }
  found = suspects(sheet, orders, cell)
  best = found.min_by(it => misfit(it, sheet, cell.step)) else return []
  if not can_be_named(best, sheet, cell) { return [] }

  least = misfit(best, sheet, cell.step)
  found
    .filter(it => it.way.slip == best.way.slip and misfit(it, sheet, cell.step) == least)
    .map(it => it.way)
}

// Returns the guesses that have her figure in a cell, and that she could have been following there.
// They keep the order of `guesses`, which settles a tie between two slips.
fn suspects(sheet: Sheet, orders: [Row], cell: Cell) -> List<Guess> {
  claim every it in result { explains(it.way, sheet, orders, cell) }

  (all, hers) = (guesses(sheet, orders, cell.step), sheet.figures.row(cell.step))
  all.filter(
    it => it.row[cell.week] == hers[cell.week] and match it.way.slip {
      // She can't have forgotten stock in a week that opens with none.
      :forgot_stock => method.opening_stock(sheet.part, sheet.figures, cell.week) != 0
      // If she starts every week from nothing, she has dropped a delivery that happens to equal it.
      :safety_taken_off =>
        not all.any(other => other.way == :no_stock_or_delivery and other.row == hers)
      else => true
    }
  )
}

// How badly a guess fits her row. The fields are compared in order, so one that gives her whole row
// clears the others, even if there's too little evidence to name it by.
data Misfit { is_inexact: Bool, lacks_evidence: Bool, differences: Int }
Misfit is Ordered

fn misfit(guess: Guess, sheet: Sheet, step: Step) -> Misfit {
  differences = count_differences(guess.row, sheet.figures.row(step))
  Misfit {
    is_inexact: differences > 0,
    lacks_evidence: not has_evidence(guess, sheet, step),
    differences,
  }
}

// Leaving out what's owed gives the same figure as forgetting stock, but has no name.
fn can_be_named(guess: Guess, sheet: Sheet, cell: Cell) -> Bool {
  is_owed = method.opening_stock(sheet.part, sheet.figures, cell.week) < 0
  has_evidence(guess, sheet, cell.step) and not (guess.way.slip == :forgot_stock and is_owed)
}

// Most slips predict plenty of zeros, so a cell that she merely skipped mustn't be blamed on one.
// It takes a wrong figure that isn't zero, except for the slips whose sign is a missing amount.
fn has_evidence(guess: Guess, sheet: Sheet, step: Step) -> Bool {
  hers = sheet.figures.row(step)
  if guess.way.slip is :counted_once | :forgot_stock | :forgot_safety {
    return hers.any(figure => figure != 0)
  }

  for week, figure in hers {
    if figure != 0 and figure == guess.row[week] and sheet.mark(Cell { step, week }) == :mistake {
      return true
    }
  }

  false
}

fn count_differences(a: Row, b: Row) -> Int {
  var count = 0
  for week in 0..weeks {
    if a[week] != b[week] { count += 1 }
  }

  count
}

// The mistakes in one row that have the same cause.
pub data Finding { step: Step, slip: Slip?, cells: List<Cell> }

// Returns her mistakes on a sheet by their cause, starting with the one that she made first.
pub fn findings(sheet: Sheet, orders: [Row]) -> List<Finding> {
  var causes = Map<(Step, Slip?), List<Cell>>()
  for cell in sheet.mistakes() {
    causes.get_or_insert((cell.step, diagnose(sheet, orders, cell)), []).push(cell)
  }

  causes.map((cause, cells) => Finding { step: cause.0, slip: cause.1, cells })
}

// Whether a row shows that she didn't make a slip in this way.
pub fn rules_out(sheet: Sheet, orders: [Row], step: Step, way: Way) -> Bool {
  claim result == would_show(way, sheet, orders, step)
  claim every guess in guesses(sheet, orders, step) {
    if guess.way == way and guess.row == sheet.figures.row(step) { not result }
  }

  rows = guesses(sheet, orders, step).filter(it => it.way == way)
  prove every it in rows { it.way == way and can_slip(way, sheet.part, step) }
  prove every it in rows {
    any link in 0..link_count(way, sheet.part) { gives(way, link, sheet, orders, step, it.row) }
  }

  prove if would_show(way, sheet, orders, step) {
    not rows.is_empty() and every it in rows {
      any week in 0..weeks { stands_out(it.row[week], sheet, Cell { step, week }) }
    }
  }

  prove if can_slip(way, sheet.part, step) {
    every link in 0..link_count(way, sheet.part) {
      any it in rows { gives(way, link, sheet, orders, step, it.row) }
    }
  }

  not rows.is_empty() and rows.all(it => differs(sheet, step, it.row))
}

fn differs(sheet: Sheet, step: Step, row: Row) -> Bool {
  claim if result { row != sheet.figures.row(step) }
  claim result == any week in 0..weeks { stands_out(row[week], sheet, Cell { step, week }) }

  for week in 0..weeks {
    cell = Cell { step, week }
    if row[week] != sheet.figures.at(cell) and row[week] != sheet.expected(cell) { return true }
  }

  false
}
