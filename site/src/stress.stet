// What a product is built for, and whether planning it would close that slip.
import json { Json }
import ./diagnosis
import ./grid { Row, Step }
import ./level { Level }
import ./method
import ./problem { Planned, Problem }
import ./sheet { Sheet }
import ./sizes { all_have_invented_size, has_invented_size }
import ./slipping { would_show }
import ./slips { Slip, Way }

// The row that a product is built to stress, and the slip to catch in it.
pub data Stress is Json { step: Step, slip: Slip }

// Whether the slip can be made in the row, at this level. Only saved work that was edited by hand
// has one that can't, and no product could close that.
pub fn Stress.is_possible(self, level: Level) -> Bool {
  slips.slips_in(@step).has(@slip) and @slip.level <= level
}

// Whether each way of making a slip would show on a part where the row is hers, and counts.
pub spec fn closes(problem: Problem, stress: Stress) -> Bool {
  opaque

  every way: Way {
    if way.slip == stress.slip {
      any sheet: Sheet {
        is_systems(sheet, problem, stress.step)
          and is_closed_on(way, sheet, problem.orders(), stress.step)
      }
    }
  }
}

spec fn is_closed_on(way: Way, sheet: Sheet, orders: [Row], step: Step) -> Bool {
  opaque

  sheet.figures.row(step).any(figure => figure != 0)
    and sheet.figures.use.any(figure => figure != 0)
    and would_show(way, sheet, orders, step)
}

// Whether a sheet is the system's, for a part on which this row can be hers.
spec fn is_systems(sheet: Sheet, problem: Problem, step: Step) -> Bool {
  sheet.answers == method.no_answers
    and (step != :use or sheet.part.goes_into.size > 0)
    and any item in problem.items { item.part == sheet.part and item.demand == sheet.demand }
}

// Whether planning a product correctly would close a slip, whichever way she made it.
pub fn can_close(problem: Problem, stress: Stress) -> Bool {
  claim if result { closes(problem, stress) }

  (orders, step) = (problem.orders(), stress.step)

  // The finished product's use is never hers to fill in.
  hers = problem.items.filter(item => step != :use or not item.part.goes_into.is_empty())
  sheets = hers.map(item => systems_sheet(item))
  prove every sheet in sheets { is_systems(sheet, problem, step) }
  prove if all_have_invented_size(problem) and sizes.orders_fit_cells(orders) {
    every sheet in sheets { sizes.cannot_overflow(sheet, orders) }
  }

  Way.all
    .filter(way => way.slip == stress.slip)
    .all(way => sheets.any(sheet => would_close(way, sheet, orders, step)))
}

fn would_close(way: Way, sheet: Sheet, orders: [Row], step: Step) -> Bool {
  claim result == is_closed_on(way, sheet, orders, step)

  sheet.takes_skill(step) and diagnosis.rules_out(sheet, orders, step, way)
}

// Returns a part's sheet as the system fills it in.
pub fn systems_sheet(planned: Planned) -> Sheet {
  claim result.part == planned.part and result.demand == planned.demand
  claim result.answers == method.no_answers
  claim if has_invented_size(planned.part, planned.demand) {
    method.has_bounded_figures(result.figures)
  }

  Sheet(planned, planned.demand, method.no_answers)
}
