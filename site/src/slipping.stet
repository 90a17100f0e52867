// What each way of slipping means, a figure at a time. Only claims use this, and it shares no sums
// with guesses.stet, so that a mistake in either shows against the other.
import ./grid { Cell, Row, Step, Week, weeks }
import ./method { Figures, following }
import ./part { Link, Part }
import ./sheet { Sheet }
import ./slips { Way, slips_in }

// Whether a row of a part's sheet can be done in this way.
pub spec fn can_slip(way: Way, part: Part, step: Step) -> Bool {
  slips_in(step).has(way.slip) and match way.slip {
    :counted_once => part.goes_into.size > 1
    :batch_ignored | :too_few_batches => part.rule == :batches
    :minimum_ignored | :minimum_as_batch => part.rule == :at_least
    :next_week_missed => part.rule == :two_weeks
    :forgot_safety | :safety_taken_off => part.safety > 0
    else => true
  }
}

// What a way of slipping gives in a cell, going by her other figures. `link` is the position of the
// parent that she counts or leaves out, which most ways ignore.
pub spec fn slipped(way: Way, link: Int, sheet: Sheet, orders: [Row], cell: Cell) -> Int {
  opaque

  (part, hers, week) = (sheet.part, sheet.figures, cell.week)
  calls = part.goes_into.map(it => it.quantity * ordered(orders, it, week))
  opening = if week == 0 { part.stock } else { hers.closing[week - 1] }
  match way {
    :one_parent => calls.get(link) else 0
    :all_but_one_parent => sheet.demand[week] - (calls.get(link) else 0)
    :largest_parent => largest(calls)
    :quantity_ignored => part.goes_into.sum(it => ordered(orders, it, week))
    :no_stock => starting_with(part.on_order[week], part.safety, hers, cell)
    :no_stock_or_delivery => starting_with(0, part.safety, hers, cell)
    :no_delivery => starting_with(opening, part.safety, hers, cell)
    :stock_reused => starting_with(part.stock + part.on_order[week], part.safety, hers, cell)
    :batch_ignored => hers.shortage[week]
    :one_batch => if hers.shortage[week] > 0 { part.batch } else { 0 }
    :rounded_down => hers.shortage[week] - hers.shortage[week] % part.batch
    :use_not_taken => opening + part.on_order[week] + hers.arrival[week]
    :shifted_later => hers.arrival.get(week - part.lead) else 0
    :not_shifted => hers.arrival[week]
    :a_week_early => hers.arrival.get(week + part.lead + 1) else 0
    :a_week_late => hers.arrival.get(week + part.lead - 1) else 0
    :always_one_week => hers.arrival.get(week + 1) else 0
    :always_two_weeks => hers.arrival.get(week + 2) else 0
    :no_safety => starting_with(opening + part.on_order[week], 0, hers, cell)
    :minimum_ignored | :minimum_as_batch | :next_week_missed if hers.shortage[week] <= 0 => 0
    :minimum_ignored | :next_week_missed => hers.shortage[week]
    :minimum_as_batch => (hers.shortage[week] + part.batch - 1) / part.batch * part.batch
    :safety_taken_off =>
      starting_with(opening + part.on_order[week] - part.safety, part.safety, hers, cell)
  }
}

spec fn ordered(orders: [Row], link: Link, week: Week) -> Int {
  if link.parent < orders.size { orders[link.parent][week] } else { 0 }
}

spec fn largest(calls: [Int]) -> Int {
  claim every call in calls { call <= result }
  claim calls.is_empty() or any call in calls { call == result }

  if calls.size <= 1 { return calls.first() else 0 }
  max(calls[0], largest(calls[1..]))
}

// The shortage or the closing stock of a week in which she takes this much to be available, and
// means to keep `safety`.
spec fn starting_with(available: Int, safety: Int, hers: Figures, cell: Cell) -> Int {
  left = available - hers.use[cell.week]
  if cell.step == :closing {
    left + hers.arrival[cell.week]
  } else if left < safety {
    safety - left
  } else {
    0
  }
}

// How many choices of `link` a way has.
pub spec fn link_count(way: Way, part: Part) -> Int {
  if way is :one_parent | :all_but_one_parent { part.goes_into.size } else { 1 }
}

// Whether a way of slipping gives this whole row.
pub spec fn gives(way: Way, link: Int, sheet: Sheet, orders: [Row], step: Step, row: Row) -> Bool {
  every week in 0..weeks {
    row[week] == slipped(way, link, sheet, orders, Cell { step, week })
  }
}

// Whether a way of slipping gives the figure that she wrote in a cell.
pub spec fn explains(way: Way, sheet: Sheet, orders: [Row], cell: Cell) -> Bool {
  can_slip(way, sheet.part, cell.step) and any link in 0..link_count(way, sheet.part) {
    slipped(way, link, sheet, orders, cell) == sheet.figures.at(cell)
  }
}

// Whether a way of slipping would have given a wrong figure somewhere in a row, where she has
// another. A way that leaves out a parent has to show whichever one that is.
pub spec fn would_show(way: Way, sheet: Sheet, orders: [Row], step: Step) -> Bool {
  can_slip(way, sheet.part, step) and every link in 0..link_count(way, sheet.part) {
    any week in 0..weeks {
      cell = Cell { step, week }
      stands_out(slipped(way, link, sheet, orders, cell), sheet, cell)
    }
  }
}

// Whether a figure is neither hers nor the one that follows. Those two can differ and both be
// right, if she has added what's overdue to an order.
pub spec fn stands_out(figure: Int, sheet: Sheet, cell: Cell) -> Bool {
  figure != sheet.figures.at(cell)
    and figure != following(sheet.part, sheet.demand, sheet.figures, cell)
}
