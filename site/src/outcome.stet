// What would really happen if her orders were placed, whatever else her sheet says.
import ./grid { Row, Week, weeks }
import ./method
import ./sheet { Sheet }

// Returns how many her orders bring in a week.
fn delivered(sheet: Sheet, week: Week) -> Int {
  max(sheet.figures.order.get(week - sheet.part.lead) else 0, 0)
}

// Returns the stock at the end of each week. It's below zero while the part is owed to customers,
// or to the assemblies that she ordered, all of which are taken to go ahead.
pub fn real_stock(sheet: Sheet) -> Row {
  claim every week in 0..weeks {
    opening = if week == 0 { sheet.part.stock } else { result[week - 1] }
    result[week]
      == opening + sheet.part.on_order[week] + delivered(sheet, week) - max(sheet.demand[week], 0)
  }

  var stock = [0; weeks], left: Int = sheet.part.stock
  for week in 0..weeks {
    left += sheet.part.on_order[week] + delivered(sheet, week) - max(sheet.demand[week], 0)
    stock[week] = left
  }

  stock
}

// Her orders bring just what she planned to arrive, if each is placed its delay ahead. So a good
// plan leaves the stock that it says, and is never told that it runs out or dips too low.
pub proof fn good_plan_comes_true(sheet: Sheet) {
  require method.is_sound(sheet.part, sheet.demand, sheet.figures)
  require every week in 0..weeks { sheet.demand[week] >= 0 }
  require every week in 0..sheet.part.lead { sheet.figures.arrival[week] == 0 }
  claim real_stock(sheet) == sheet.figures.closing
  claim outcome_of(sheet) is :as_planned | :gets_by
}

pub type Outcome =
  // Her orders are the system's.
  | as_planned
  // It first runs out in `week`, by `missing`.
  | runs_out(week: Week, missing: Int)
  // It never runs out, but first falls below its safety stock in `week`, by `missing`.
  | dips(week: Week, missing: Int)
  // It keeps its safety stock, though her orders differ.
  | gets_by

pub fn outcome_of(sheet: Sheet) -> Outcome {
  spec closing = real_stock(sheet)
  claim (result is :runs_out(_, _)) == any week in 0..weeks { closing[week] < 0 }
  claim if result is :runs_out(first, missing) {
    missing == -closing[first] > 0 and every week in 0..first { closing[week] >= 0 }
  }

  spec safety = sheet.part.safety
  claim (result is :as_planned | :gets_by) == every week in 0..weeks { closing[week] >= safety }
  claim if result is :dips(first, missing) {
    missing == safety - closing[first] > 0 and every week in 0..first { closing[week] >= safety }
  }

  claim if result is :as_planned | :gets_by {
    (result == :as_planned) == (sheet.figures.order == sheet.system.order)
  }

  stock = real_stock(sheet)
  if stock.find_where(left => left < 0) is some(week) { return :runs_out(week, -stock[week]) }
  if stock.find_where(left => left < sheet.part.safety) is some(week) {
    return :dips(week, sheet.part.safety - stock[week])
  }

  if sheet.figures.order == sheet.system.order { :as_planned } else { :gets_by }
}
