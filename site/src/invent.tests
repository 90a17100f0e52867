import ./catalog
import ./grid { Cell }
import ./habits { Habit }
import ./method { max_figure }

fn every_stress() -> List<Stress> {
  Step.all
    .flat_map(step => slips.slips_in(step).map(slip => Stress { step, slip }))
    .filter(it => it.is_possible())
}

fn family_for(seed: Int) -> Family { catalog.families[seed.floor_mod(catalog.families.size)] }

// Plays a trainee who keeps a habit throughout one row of each part, and returns whether the
// marking names its slip at least once.
fn is_caught(problem: Problem, habit: Habit) -> Bool {
  orders = problem.orders()
  for planned in problem.items {
    if habit.step == :use and planned.part.goes_into.is_empty() { continue }
    var answers = method.no_answers
    for week in 0..weeks {
      figure = habit.figure(Sheet(planned, planned.demand, answers), orders, week)
      answers.at(Cell { step: habit.step, week }) = figure
    }

    findings = slips.findings(Sheet(planned, planned.demand, answers), orders)
    if findings.any(finding => finding.slip == habit.slip) { return true }
  }

  false
}

fn built_for(habit: Habit, seed: Int) -> Problem {
  invent(seed, family_for(seed), Stress { step: habit.step, slip: habit.slip })
}

test "a product catches the slip that it was built for, whichever way she makes it" {
  set_time_limit(120s)
  for stress in every_stress() {
    ways = Habit.all.filter(habit => habit.step == stress.step and habit.slip == stress.slip)
    expect not ways.is_empty()
    for seed in 0..40 {
      problem = invent(seed, family_for(seed), stress)
      expect (seed, ways.filter(habit => not is_caught(problem, habit))) == (seed, [])
    }
  }
}

test "so does one from any seed" (seed: Int, habit: Habit) {
  set_time_limit(120s)
  expect is_caught(built_for(habit, seed), habit)
}

test "rounding down is caught, though its only mistakes can be zeros, which look like blanks" {
  expect is_caught(built_for(:rounds_down, each(502, 794, 2033)), :rounds_down)
}

test "a product ends in a shared part, and every part has an order to place" (
  seed: Int,
  choice: u8,
) {
  stress = every_stress().get(choice % 16)
  problem = invent(seed, family_for(seed), stress)
  expect problem.items[problem.items.size - 1].part.is_shared()

  // The reserve would hide a search that never succeeds.
  expect problem != reserve.problem and problem.items[0].part.kind == family_for(seed).product
  for item in problem.items {
    expect item.figures.order.sum() == item.figures.arrival.sum() > 0
    expect grid.working_order.all(cell => 0 <= item.figures.at(cell) <= max_figure)
  }
}

test "a beginner's product has three parts" (seed: Int) {
  expect invent(seed, family_for(seed), none).items.size == 3
}

test "a forgotten delivery is caught in a product whose demand all comes late" {
  expect is_caught(built_for(:shortage_without_delivery, 279), :shortage_without_delivery)
}

test "the reserve product catches every habit" {
  expect Habit.all.filter(habit => not is_caught(reserve.problem, habit)) == []
}

test "a slip that no product can close gets the reserve product, and not a panic" {
  expect invent(1, family_for(1), Stress { step: :order, slip: :forgot_stock }) == reserve.problem
}
