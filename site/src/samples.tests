// What tests start from: a product that's small enough to plan by hand, and trainees' work.
import json
import ./attempt { Attempt }
import ./catalog
import ./grid { Row, Step, weeks }
import ./invent
import ./level { Level }
import ./method
import ./part { Link, Part, Rule }
import ./problem { Planned, Problem }
import ./sheet { Sheet }
import ./stress { Stress }
import ./training { Training }

pub const bicycle = Part {
  kind: :bicycle,
  stock: 15,
  lead: 1,
  batch: 10,
  sales: [0, 10, 0, 0, 20, 0, 30, 0],
}

pub const wheel = Part {
  kind: :wheel,
  stock: 10,
  lead: 2,
  batch: 25,
  on_order: [0, 5, 0, 0, 0, 0, 0, 0],
  goes_into: [Link { parent: 0, quantity: 2 }],
}

pub const bolt = Part {
  kind: :bolt,
  stock: 100,
  lead: 1,
  batch: 50,
  goes_into: [Link { parent: 0, quantity: 4 }, Link { parent: 1, quantity: 3 }],
}

pub fn bicycle_problem() -> Problem { problem.problem_of([bicycle, wheel, bolt]) }

// Returns her sheet for one of the bicycle's parts, on which she wrote the given rows.
pub fn sheet_with(at: Size, rows: [(Step, Row)]) -> Sheet {
  sheet_of(bicycle_problem().items[at], rows)
}

fn sheet_of(planned: Planned, rows: [(Step, Row)]) -> Sheet {
  var answers = method.no_answers
  for (step, row) in rows {
    for week in 0..weeks { answers.row(step)[week] = row[week] }
  }

  Sheet(planned, planned.demand, answers)
}

// Returns such a sheet when every part has this rule, and 5 more on hand as its safety stock.
pub fn guarded_sheet_with(at: Size, rule: Rule, rows: [(Step, Row)]) -> Sheet {
  parts =
    [bicycle, wheel, bolt].map(part => Part { ..part, stock: part.stock + 5, safety: 5, rule })
  sheet_of(problem.problem_of(parts).items[at], rows)
}

// The page saved this before it had levels, after two products with no mistake.
pub const level_1_mastered: Str = embed "golden/level_1_mastered.json"

// Returns a trainee who has just begun a level.
pub fn starting_at(level: Level) -> Training {
  if level == 1 { return Training() }
  var training = json.decode_saved<Training>(level_1_mastered)
  training.start_level_2()
  training
}

// Returns what the page saves once she has checked this many more sheets, all of them blank.
pub fn saved_after(take training: Training, checked: Int) -> Text {
  for _ in 0..checked { expect training.hand_in() }

  json.encode(training)
}

// Returns saved work that's at its results. Of 600 invented products, this level 2 drone had the
// largest order when customers wanted most.
pub fn large_drone() -> Text {
  drone = invent.invent(46, catalog.families[2], Stress { step: :use, slip: :counted_once }, 2)
  saved_after(Training { ..starting_at(2), attempt: Attempt(drone, [:order]) }, drone.items.size)
}
