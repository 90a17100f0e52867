// What her row says about her slips, when it's compared with the row that each would give.
import ./grid { Cell, Row, Step, weeks }
import ./guesses { Guess, guesses }
import ./method
import ./sheet { Sheet }
import ./slipping { can_slip, explains, gives, link_count, stands_out, would_show }
import ./slips { Slip, Way, slips_in }

// Returns the slip that best explains a mistake, or none if the figure isn't a mistake, or no slip
// gives it.
pub fn diagnose(sheet: Sheet, orders: [Row], cell: Cell) -> Slip? {
  claim if result is not none { sheet.mark(cell) == :mistake }
  claim if result is some(slip) {
    slips_in(cell.step).has(slip)
      and any way: Way { way.slip == slip and explains(way, sheet, orders, cell) }
  }

  ways_behind(sheet, orders, cell).first()?.slip
}

// Returns the ways in which she may have made the slip that best explains a mistake. There are
// several if her row fits them equally well.
pub fn ways_behind(sheet: Sheet, orders: [Row], cell: Cell) -> List<Way> {
  claim if not result.is_empty() { sheet.mark(cell) == :mistake }

  // She's never blamed for a slip that doesn't give the figure that she wrote.
  claim every way in result {
    way.slip == result[0].slip and explains(way, sheet, orders, cell)
  }

  // A row that's right by the system shows no slip, however far her earlier figures are from it.
  claim if sheet.figures.row(cell.step) == sheet.system.row(cell.step) { result.is_empty() }

  claim if result.first()?.slip == :forgot_stock {
    method.opening_stock(sheet.part, sheet.figures, cell.week) > 0
  }

  hers = sheet.figures.row(cell.step)
  if sheet.mark(cell) != :mistake { return [] }
  var likely = guesses(sheet, orders, cell.step)
  spec all = likely
  likely.retain(it => it.row[cell.week] == hers[cell.week])

  // If she starts every week from nothing, a delivery that she drops may equal the safety stock.
  if likely.any(it => it.way == :no_stock_or_delivery and it.row == hers) {
    likely.retain(it => it.way != :safety_taken_off)
  }

  prove every it in likely { all.has(it) and it.row[cell.week] == hers[cell.week] }

  // She can't have forgotten stock in a week that opens with none.
  opening = method.opening_stock(sheet.part, sheet.figures, cell.week)
  if opening == 0 { likely.retain(it => it.way.slip != :forgot_stock) }

  // A way that gives her whole row clears the others, even if there's too little to name it by.
  if likely.any(it => it.row == hers) { likely.retain(it => it.row == hers) }
  likely.retain(it => has_evidence(sheet, cell.step, it))

  prove every it in likely { all.has(it) and it.row[cell.week] == sheet.figures.at(cell) }
  prove every it in likely { explains(it.way, sheet, orders, cell) }
  best = likely.min_by(it => count_differences(it.row, hers)) else return []
  (slip, fewest) = (best.way.slip, count_differences(best.row, hers))

  // Leaving out what's owed has no name, and a slip that fits her row less well isn't to blame.
  if slip == :forgot_stock and opening < 0 { return [] }
  likely
    .filter(it => it.way.slip == slip and count_differences(it.row, hers) == fewest)
    .map(it => it.way)
}

// Whether a row shows that she didn't make a slip in this way.
pub fn rules_out(sheet: Sheet, orders: [Row], step: Step, way: Way) -> Bool {
  claim result == would_show(way, sheet, orders, step)
  claim every guess in guesses(sheet, orders, step) {
    if guess.way == way and guess.row == sheet.figures.row(step) { not result }
  }

  rows = guesses(sheet, orders, step).filter(it => it.way == way)
  prove every it in rows { it.way == way and can_slip(way, sheet.part, step) }
  prove every it in rows {
    any link in 0..link_count(way, sheet.part) { gives(way, link, sheet, orders, step, it.row) }
  }

  prove if would_show(way, sheet, orders, step) {
    not rows.is_empty() and every it in rows {
      any week in 0..weeks { stands_out(it.row[week], sheet, Cell { step, week }) }
    }
  }

  prove if can_slip(way, sheet.part, step) {
    every link in 0..link_count(way, sheet.part) {
      any it in rows { gives(way, link, sheet, orders, step, it.row) }
    }
  }

  not rows.is_empty() and rows.all(it => differs(sheet, step, it.row))
}

fn differs(sheet: Sheet, step: Step, row: Row) -> Bool {
  claim if result { row != sheet.figures.row(step) }
  claim result == any week in 0..weeks { stands_out(row[week], sheet, Cell { step, week }) }

  for week in 0..weeks {
    cell = Cell { step, week }
    if row[week] != sheet.figures.at(cell) and row[week] != sheet.expected(cell) { return true }
  }

  false
}

// Most slips predict plenty of zeros, so a cell that she merely skipped mustn't be blamed on one.
// It takes a wrong figure that isn't zero, except for the slips whose sign is a missing amount.
fn has_evidence(sheet: Sheet, step: Step, candidate: Guess) -> Bool {
  hers = sheet.figures.row(step)
  if candidate.way.slip is :counted_once | :forgot_stock | :forgot_safety {
    return hers.any(figure => figure != 0)
  }

  sheet.mistakes().any(cell => {
    cell.step == step and hers[cell.week] != 0 and hers[cell.week] == candidate.row[cell.week]
  })
}

fn count_differences(a: Row, b: Row) -> Int {
  var count = 0
  for week in 0..weeks {
    if a[week] != b[week] { count += 1 }
  }

  count
}

// The mistakes in one row that have the same cause.
pub data Finding { step: Step, slip: Slip?, cells: List<Cell> }

// Returns her mistakes on a sheet by their cause, starting with the one that she made first.
pub fn findings(sheet: Sheet, orders: [Row]) -> List<Finding> {
  var causes = Map<(Step, Slip?), List<Cell>>()
  for cell in sheet.mistakes() {
    causes.get_or_insert((cell.step, diagnose(sheet, orders, cell)), []).push(cell)
  }

  causes.map((cause, cells) => Finding { step: cause.0, slip: cause.1, cells })
}
