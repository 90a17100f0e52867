// Each slip is a wrong method, so it predicts a whole row from the other figures on her sheet.
import ./grid { Cell, Row, Step, weeks }
import ./method
import ./sheet { Sheet }
import ./sizes
import ./slipping { can_slip, gives, link_count }
import ./slips { Way }

// A row that someone would write by making a slip in one way.
pub data Guess { way: Way, row: Row }

// Whether each guess is what its way gives.
spec fn are_all_slips(found: [Guess], sheet: Sheet, orders: [Row], step: Step) -> Bool {
  every it in found {
    can_slip(it.way, sheet.part, step) and any link in 0..link_count(it.way, sheet.part) {
      gives(it.way, link, sheet, orders, step, it.row)
    }
  }
}

// Whether no way is missing, for any choice of parent.
spec fn has_every_slip(found: [Guess], sheet: Sheet, orders: [Row], step: Step) -> Bool {
  every way: Way {
    if can_slip(way, sheet.part, step) {
      every link in 0..link_count(way, sheet.part) {
        any it in found {
          it.way == way and gives(way, link, sheet, orders, step, it.row)
        }
      }
    }
  }
}

// Returns what each slip would give for a row, from the other figures on her sheet. `orders` has
// her orders for each earlier part.
pub fn guesses(sheet: Sheet, orders: [Row], step: Step) -> List<Guess> {
  claim are_all_slips(result, sheet, orders, step)
  claim has_every_slip(result, sheet, orders, step)

  match step {
    :use => use_guesses(sheet, orders)
    :shortage => shortage_guesses(sheet)
    :arrival => arrival_guesses(sheet)
    :closing => closing_guesses(sheet)
    :order => order_guesses(sheet)
  }
}

fn guess(way: Way, figure: fn(Int) -> Int) -> Guess {
  claim result.way == way and every week in 0..weeks { result.row[week] == figure(week) }

  var row = [0; weeks]
  for week in 0..weeks { row[week] = figure(week) }

  Guess { way, row }
}

fn use_guesses(sheet: Sheet, orders: [Row]) -> List<Guess> {
  claim are_all_slips(result, sheet, orders, :use)
  claim has_every_slip(result, sheet, orders, :use)

  links = sheet.part.goes_into
  var found = List<Guess>()
  if sheet.part.is_shared() {
    // She may count just one parent, leave just one out, or take the largest in each week.
    for at, link in links {
      invariant are_all_slips(found, sheet, orders, :use)
      invariant found.size == 2 * at
      invariant every done in 0..at {
        found[2 * done].way == :one_parent
          and gives(:one_parent, done, sheet, orders, :use, found[2 * done].row)
          and found[2 * done + 1].way == :all_but_one_parent
          and gives(:all_but_one_parent, done, sheet, orders, :use, found[2 * done + 1].row)
      }

      found.push(guess(:one_parent, week => link.call(orders, week)))
      found.push(guess(:all_but_one_parent, week => sheet.demand[week] - link.call(orders, week)))
    }

    found.push(
      guess(:largest_parent, week => links.map(link => link.call(orders, week)).max() else 0)
    )
    prove gives(:largest_parent, 0, sheet, orders, :use, found[found.size - 1].row)
  }

  prove if sizes.cannot_overflow(sheet, orders) {
    links.size <= sizes.most_parents and every link in links {
      every week in 0..weeks { 0 <= orders[link.parent][week] <= method.max_figure }
    }
  }

  found.push(guess(:quantity_ignored, week => links.sum(link => orders[link.parent][week])))
  prove gives(:quantity_ignored, 0, sheet, orders, :use, found[found.size - 1].row)
  found
}

// A shortage and a closing stock both start from what's available, which she may get wrong in the
// same ways. `figure` is given a week and what she takes to be available in it.
fn balance_guesses(sheet: Sheet, figure: fn(Int, Int) -> Int) -> List<Guess> {
  part = sheet.part
  [
    guess(:no_stock, week => figure(week, part.on_order[week])),
    guess(:no_delivery, week => figure(week, method.opening_stock(part, sheet.figures, week))),
    guess(:no_stock_or_delivery, week => figure(week, 0)),
    guess(:stock_reused, week => figure(week, part.stock + part.on_order[week])),
  ]
}

fn shortage_guesses(sheet: Sheet) -> List<Guess> {
  (part, use) = (sheet.part, sheet.figures.use)
  var found = balance_guesses(sheet, (week, left) => max(use[week] + part.safety - left, 0))
  if part.safety > 0 {
    found.push(guess(:no_safety, week => {
      max(use[week] - method.opening_stock(part, sheet.figures, week) - part.on_order[week], 0)
    }))
  }

  found
}

fn arrival_guesses(sheet: Sheet) -> List<Guess> {
  (shortage, batch) = (sheet.figures.shortage, sheet.part.batch)
  match sheet.part.rule {
    :batches => [
      guess(:batch_ignored, week => shortage[week]),
      guess(:one_batch, week => if shortage[week] > 0 { batch } else { 0 }),
      guess(:rounded_down, week => shortage[week] / batch * batch),
    ]
    :at_least => [
      guess(:minimum_ignored, week => max(shortage[week], 0)),
      guess(:minimum_as_batch, week => method.in_batches(shortage[week], batch)),
    ]
    :two_weeks => [guess(:next_week_missed, week => max(shortage[week], 0))]
  }
}

fn closing_guesses(sheet: Sheet) -> List<Guess> {
  figures = sheet.figures
  var found =
    balance_guesses(sheet, (week, left) => left + figures.arrival[week] - figures.use[week])
  found.push(guess(:use_not_taken, week => {
    sheet.expected(Cell { step: :closing, week }) + figures.use[week]
  }))

  if sheet.part.safety > 0 {
    found.push(guess(:safety_taken_off, week => {
      sheet.expected(Cell { step: :closing, week }) - sheet.part.safety
    }))
  }

  found
}

fn order_guesses(sheet: Sheet) -> List<Guess> {
  lead = sheet.part.lead
  shifts: List<(Way, Int)> = [
    (:shifted_later, -lead),
    (:not_shifted, 0),
    (:a_week_early, lead + 1),
    (:a_week_late, lead - 1),
    (:always_one_week, 1),
    (:always_two_weeks, 2),
  ]
  shifts.map(((way, shift)) => guess(way, week => sheet.figures.arrival.get(week + shift) else 0))
}
