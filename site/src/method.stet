// The planning method: how each figure on a part's sheet follows from the ones before it.
import ./grid { Cell, Grid, Row, Step, Week, weeks }
import ./part { Batch, Part }

// The largest figure that she can write in a cell, either side of zero.
pub const max_figure = 9999

pub type Written = Int where -max_figure <= it <= max_figure
pub type Figures = Grid<Int>

// What a person wrote on a sheet. The method supplies each figure that's none.
pub type Answers = Grid<Written?>

pub const no_answers = grid.filled_with<Written?>(none)

pub fn opening_stock(part: Part, figures: Figures, week: Week) -> Int {
  if week == 0 { part.stock } else { figures.closing[week - 1] }
}

// Returns the fewest whole batches' worth that covers a shortage.
pub fn in_batches(shortage: Int, batch: Batch) -> Int {
  claim result % batch == 0 and result >= 0 and result >= shortage
  claim if result > 0 { result - batch < shortage }

  prove max(shortage, 0).ceil_div(batch) * batch <= max(shortage, 0) + batch
  max(shortage, 0).ceil_div(batch) * batch
}

// Returns how much of the next week's use isn't met by what's on order for that week.
pub fn next_weeks_need(part: Part, figures: Figures, week: Week) -> Int {
  if week + 1 == weeks { return 0 }
  max(figures.use[week + 1] - part.on_order[week + 1], 0)
}

// Returns what a part's ordering rule brings in a week.
fn arrival_by_rule(part: Part, figures: Figures, week: Week) -> Int {
  shortage = figures.shortage[week]
  if shortage <= 0 { return 0 }
  match part.rule {
    :batches => in_batches(shortage, part.batch)
    :at_least => max(shortage, part.batch)
    :two_weeks => shortage + next_weeks_need(part, figures, week)
  }
}

// The figure that follows from the others on a sheet. Claims use this in place of `derive`.
pub spec fn following(part: Part, demand: Row, figures: Figures, cell: Cell) -> Int {
  week = cell.week
  opening = if week == 0 { part.stock } else { figures.closing[week - 1] }
  left = opening + part.on_order[week] - figures.use[week]
  short = figures.shortage[week]
  match cell.step {
    :use => demand[week]
    :shortage => if left < part.safety { part.safety - left } else { 0 }
    :arrival if short <= 0 => 0
    :arrival => match part.rule {
      :batches => (short + part.batch - 1) / part.batch * part.batch
      :at_least => if short < part.batch { part.batch } else { short }
      :two_weeks if week < 7 and figures.use[week + 1] > part.on_order[week + 1] =>
        short + figures.use[week + 1] - part.on_order[week + 1]
      :two_weeks => short
    }
    :closing => left + figures.arrival[week]
    :order => figures.arrival.get(week + part.lead) else 0
  }
}

// Returns what belongs in a cell, going by the other figures on the sheet, right or wrong. `demand`
// is what customers and the part's parents call for.
pub fn derive(part: Part, demand: Row, figures: Figures, cell: Cell) -> Int {
  claim result == following(part, demand, figures, cell)

  week = cell.week
  available = opening_stock(part, figures, week) + part.on_order[week]
  match cell.step {
    :use => demand[week]
    :shortage => max(figures.use[week] + part.safety - available, 0)
    :arrival => arrival_by_rule(part, figures, week)
    :closing => available + figures.arrival[week] - figures.use[week]
    :order => if week + part.lead < weeks { figures.arrival[week + part.lead] } else { 0 }
  }
}

// Returns the cells on the same sheet that a cell's figure is made from.
pub fn sources(part: Part, cell: Cell) -> List<Cell> {
  week = cell.week
  var found: List<Cell> = match cell.step {
    :use => []
    :shortage => [Cell { step: :use, week }]
    :arrival if part.rule == :two_weeks and week + 1 < weeks => [
      Cell { step: :shortage, week },
      Cell { step: :use, week: week + 1 },
    ]
    :arrival => [Cell { step: :shortage, week }]
    :closing => [Cell { step: :use, week }, Cell { step: :arrival, week }]
    :order if week + part.lead < weeks => [Cell { step: :arrival, week: week + part.lead }]
    :order => []
  }

  if cell.step is :shortage | :closing and week > 0 {
    found.push(Cell { step: :closing, week: week - 1 })
  }

  found
}

pub spec fn fits_cells(row: Row) -> Bool {
  every week in 0..weeks { 0 <= row[week] <= max_figure }
}

// Whether a sheet's figures are no larger than the system's can be, for a demand that fits its
// cells. Each of a part's own amounts is under 10,000. A shortage is at most the use plus the
// safety stock, and a rule adds at most one more such amount. So a week adds under 50,000 to the
// stock.
pub spec fn has_bounded_figures(figures: Figures) -> Bool {
  every week in 0..weeks {
    0 <= figures.use[week] <= 10_000
      and 0 <= figures.shortage[week] <= 20_000
      and 0 <= figures.arrival[week] <= 30_000
      and 0 <= figures.order[week] <= 30_000
      and 0 <= figures.closing[week] <= 50_000 * (week + 2)
  }
}

// Returns the whole sheet: her figure wherever she gave one, and elsewhere the one that follows
// from those before it.
pub fn complete(part: Part, demand: Row, answers: Answers) -> Figures {
  claim every cell: Cell {
    result.at(cell) == (answers.at(cell) else following(part, demand, result, cell))
  }

  spec is_plain = answers == no_answers and fits_cells(demand)
  claim if is_plain { has_bounded_figures(result) }

  var figures = grid.filled_with(0)
  for turn in 0..grid.cell_count {
    invariant every done: Cell {
      if done.turn() < turn {
        figures.at(done) == (answers.at(done) else following(part, demand, figures, done))
      }
    }

    invariant if is_plain { has_bounded_figures(figures) }

    cell = grid.cell_at(turn)
    prove if is_plain and cell.step == :closing {
      (short, arriving) = (Cell { ..cell, step: :shortage }, Cell { ..cell, step: :arrival })
      figures.at(short) == following(part, demand, figures, short)
        and figures.at(arriving) == following(part, demand, figures, arriving)
        and figures.at(arriving) >= figures.at(short)
    }

    figures.at(cell) = answers.at(cell) else derive(part, demand, figures, cell)
  }

  figures
}

// Returns the sheet as a planning system would fill it in.
pub fn plan(part: Part, demand: Row) -> Figures {
  claim is_sound(part, demand, result)

  figures = complete(part, demand, no_answers)
  prove every step: Step {
    every week in 0..weeks {
      figures.at(Cell { step, week }) == following(part, demand, figures, Cell { step, week })
    }
  }

  figures
}

// What a good plan is, said without the method's own formulas.
pub spec fn is_sound(part: Part, demand: Row, figures: Figures) -> Bool {
  every week in 0..weeks {
    opening = if week == 0 { part.stock } else { figures.closing[week - 1] }
    receipts = part.on_order[week] + figures.arrival[week]
    least_left = opening + part.on_order[week] + figures.shortage[week] - figures.use[week]
    figures.use[week] == demand[week]
      and figures.closing[week] == opening + receipts - figures.use[week]
      and figures.closing[week] >= part.safety
      // The shortage is the least that could arrive and leave the safety stock whole.
      and figures.shortage[week] >= 0
      and least_left >= part.safety
      and (figures.shortage[week] == 0 or least_left == part.safety)
      and (if figures.shortage[week] == 0 {
        figures.arrival[week] == 0
      } else {
        is_least_allowed(part, figures, week)
      })
      and figures.order[week] == (figures.arrival.get(week + part.lead) else 0)
  }
}

// Whether a week's arrival keeps to the part's rule, and leaves no more to spare than that takes.
pub spec fn is_least_allowed(part: Part, figures: Figures, week: Week) -> Bool {
  (arrival, spare) = (figures.arrival[week], figures.closing[week] - part.safety)
  match part.rule {
    :batches => arrival % part.batch == 0 and spare < part.batch
    :at_least => arrival >= part.batch and (arrival == part.batch or spare == 0)
    :two_weeks if week == weeks - 1 => spare == 0
    :two_weeks => {
      spare_next_week = spare + part.on_order[week + 1] - figures.use[week + 1]
      spare_next_week >= 0 and (spare_next_week == 0 or spare == 0)
    }
  }
}

// A good plan leaves no figure open to choice, so `is_sound` can't be silent about a row.
pub proof fn sound_plan_follows(part: Part, demand: Row, figures: Figures, cell: Cell) {
  require is_sound(part, demand, figures)
  claim figures.at(cell) == following(part, demand, figures, cell)
}

// So there's only one good plan.
pub proof fn has_one_sound_plan(part: Part, demand: Row, first: Figures, second: Figures) {
  require is_sound(part, demand, first) and is_sound(part, demand, second)
  claim first == second

  sound_plans_agree(part, demand, first, second, weeks)
}

proof fn sound_plans_agree(part: Part, demand: Row, first: Figures, second: Figures, count: Size) {
  require is_sound(part, demand, first) and is_sound(part, demand, second) and count <= weeks
  claim every week in 0..count {
    first.shortage[week] == second.shortage[week]
      and first.arrival[week] == second.arrival[week]
      and first.closing[week] == second.closing[week]
  }

  if count > 0 { sound_plans_agree(part, demand, first, second, count - 1) }
}
