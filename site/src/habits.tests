// Trainees who make one slip wherever they can. Their sums are written out here, and not taken from
// guesses.stet, so that they can show where the page has the wrong idea of a slip.
import ./grid { Cell, Row, Step }
import ./level { Level }
import ./part { Rule }
import ./sheet { Sheet }
import ./slips { Slip }

pub table Habit             | step: Step | slip: Slip {
  counts_first_parent       | :use       | :counted_once
  counts_last_parent        | :use       | :counted_once
  skips_first_parent        | :use       | :counted_once
  skips_last_parent         | :use       | :counted_once
  counts_largest_parent     | :use       | :counted_once
  copies_orders             | :use       | :quantity_ignored
  shortage_without_stock    | :shortage  | :forgot_stock
  shortage_without_delivery | :shortage  | :forgot_delivery
  shortage_without_either   | :shortage  | :forgot_stock
  shortage_from_first_stock | :shortage  | :stock_reused
  brings_the_shortage       | :arrival   | :batch_ignored
  brings_one_batch          | :arrival   | :too_few_batches
  rounds_down               | :arrival   | :too_few_batches
  closing_without_stock     | :closing   | :forgot_stock
  closing_without_delivery  | :closing   | :forgot_delivery
  closing_without_either    | :closing   | :forgot_stock
  closing_from_first_stock  | :closing   | :stock_reused
  closing_without_use       | :closing   | :use_not_taken
  orders_after              | :order     | :shifted_later
  orders_on_arrival         | :order     | :not_shifted
  orders_a_week_early       | :order     | :wrong_lead
  orders_a_week_late        | :order     | :wrong_lead
  orders_one_week_ahead     | :order     | :wrong_lead
  orders_two_weeks_ahead    | :order     | :wrong_lead
  shortage_without_safety   | :shortage  | :forgot_safety
  brings_under_the_minimum  | :arrival   | :minimum_ignored
  rounds_up_to_minimums     | :arrival   | :minimum_as_batch
  covers_one_week           | :arrival   | :next_week_missed
  closing_without_safety    | :closing   | :safety_taken_off
}

table Habit.rule(self) -> Rule {
  :brings_under_the_minimum or :rounds_up_to_minimums => :at_least
  :covers_one_week => :two_weeks
  else             => :batches
}

// Returns the habits that she can have at a level.
pub fn at_level(level: Level) -> List<Habit> { Habit.all.filter(it => it.slip.level <= level) }

// Returns what she writes in one week of the habit's row, going by her earlier figures.
pub fn Habit.figure(self, sheet: Sheet, orders: [Row], week: Int) -> Int {
  (part, hers) = (sheet.part, sheet.figures)
  calls = part.goes_into.map(link => link.quantity * orders[link.parent][week])
  if @step == :use and self != :copies_orders and calls.size < 2 { return calls.sum() }

  // She gets a part's arrivals right if its rule isn't the one that her habit is about.
  if @step == :arrival and part.rule != @rule() {
    return sheet.expected(Cell { step: :arrival, week })
  }

  opening = if week == 0 { part.stock } else { hers.closing[week - 1] }
  (delivery, use) = (part.on_order[week], hers.use[week])
  (shortage, arrival) = (hers.shortage[week], hers.arrival[week])
  need = use + part.safety
  match self {
    :counts_first_parent => calls[0]
    :counts_last_parent => calls[calls.size - 1]
    :skips_first_parent => calls[1..].sum()
    :skips_last_parent => calls[..calls.size - 1].sum()
    :counts_largest_parent => calls.max() else panic("it's shared")
    :copies_orders => part.goes_into.sum(link => orders[link.parent][week])
    :shortage_without_stock => max(need - delivery, 0)
    :shortage_without_delivery => max(need - opening, 0)
    :shortage_without_either => max(need, 0)
    :shortage_from_first_stock => max(need - part.stock - delivery, 0)
    :brings_the_shortage => shortage
    :brings_one_batch => if shortage > 0 { part.batch } else { 0 }
    :rounds_down => shortage - shortage % part.batch
    :closing_without_stock => delivery + arrival - use
    :closing_without_delivery => opening + arrival - use
    :closing_without_either => arrival - use
    :closing_from_first_stock => part.stock + delivery + arrival - use
    :closing_without_use => opening + delivery + arrival
    :orders_after => hers.arrival.get(week - part.lead) else 0
    :orders_on_arrival => arrival
    :orders_a_week_early => hers.arrival.get(week + part.lead + 1) else 0
    :orders_a_week_late => hers.arrival.get(week + part.lead - 1) else 0
    :orders_one_week_ahead => hers.arrival.get(week + 1) else 0
    :orders_two_weeks_ahead => hers.arrival.get(week + 2) else 0
    :shortage_without_safety => max(use - opening - delivery, 0)
    :brings_under_the_minimum | :covers_one_week => shortage
    :rounds_up_to_minimums => shortage.ceil_div(part.batch) * part.batch
    :closing_without_safety => opening + delivery + arrival - use - part.safety
  }
}

// Returns what a trainee with these habits writes in a cell. She's right in every other row, and if
// two habits share a row, the first is the one that she has.
pub fn written(habits: [Habit], sheet: Sheet, orders: [Row], cell: Cell) -> Int {
  habit = habits.first_where(it => it.step == cell.step) else return sheet.expected(cell)
  habit.figure(sheet, orders, cell.week)
}
