import ./catalog
import ./grid { Cell }
import ./habits { Habit }
import ./method { max_figure }
import ./diagnosis

fn every_stress(level: Level) -> List<Stress> {
  all = Step.all.flat_map(step => slips.slips_in(step).map(slip => Stress { step, slip }))
  all.filter(stress => stress.is_possible(level))
}

fn family_for(seed: Int) -> Family { catalog.families[seed.floor_mod(catalog.families.size)] }

// Plays a trainee who keeps a habit throughout one row of each part, and returns whether the
// marking names its slip at least once.
fn is_caught(problem: Problem, habit: Habit) -> Bool {
  orders = problem.orders()
  for planned in problem.items {
    if habit.step == :use and planned.part.goes_into.is_empty() { continue }
    var answers = method.no_answers
    for week in 0..weeks {
      figure = habit.figure(Sheet(planned, planned.demand, answers), orders, week)
      answers.at(Cell { step: habit.step, week }) = figure
    }

    findings = diagnosis.findings(Sheet(planned, planned.demand, answers), orders)
    if findings.any(finding => finding.slip == habit.slip) { return true }
  }

  false
}

fn built_for(habit: Habit, seed: Int, level: Level = 1) -> Problem {
  invent(seed, family_for(seed), Stress { step: habit.step, slip: habit.slip }, level)
}

test "a product catches the slip that it was built for, whichever way she makes it" {
  set_time_limit(120s)
  level: Level = each(1, 2)
  for stress in every_stress(level) {
    ways = Habit.all.filter(habit => habit.step == stress.step and habit.slip == stress.slip)
    expect not ways.is_empty()
    for seed in 0..40 {
      problem = invent(seed, family_for(seed), stress, level)
      expect (seed, ways.filter(habit => not is_caught(problem, habit))) == (seed, [])
    }
  }
}

test "a product from any seed catches the slip that it was built for" (
  seed: Int,
  habit: Habit,
  level: Level,
) {
  set_time_limit(120s)
  expect is_caught(built_for(habit, seed, level: max(level, habit.slip.level)), habit)
}

test "rounding down is caught, though its only mistakes can be zeros, which look like blanks" {
  expect is_caught(built_for(:rounds_down, each(502, 794, 2033)), :rounds_down)
}

test "a product ends in a shared part, and every part has an order to place" (
  seed: Int,
  choice: u8,
  level: Level,
) {
  stress = every_stress(level).get(choice % (every_stress(level).size + 2))
  problem = invent(seed, family_for(seed), stress, level)
  expect problem.items[problem.items.size - 1].part.is_shared()

  // The reserve would hide a search that never succeeds.
  expect problem != reserve.at(level) and problem.items[0].part.kind == family_for(seed).product
  for item in problem.items {
    expect item.figures.order.sum() == item.figures.arrival.sum() > 0
    expect grid.working_order.all(cell => 0 <= item.figures.at(cell) <= max_figure)
  }
}

test "a beginner's product has three parts" (seed: Int) {
  expect invent(seed, family_for(seed), none, 1).items.size == 3
}

test "a forgotten delivery is caught in a product whose demand all comes late" {
  expect is_caught(built_for(:shortage_without_delivery, 279), :shortage_without_delivery)
}

test "a level's reserve product catches every habit" {
  level: Level = each(1, 2)
  expect habits.at_level(level).filter(habit => not is_caught(reserve.at(level), habit)) == []
}

test "a slip that no product can close gets the reserve product, and not a panic" {
  impossible = Stress { step: :order, slip: :forgot_stock }
  expect invent(1, family_for(1), impossible, 1) == reserve.level_1
  expect invent(1, family_for(1), impossible, 2) == reserve.level_2
}

test "only a level 2 product has safety stock and several rules" (seed: Int, choice: u8) {
  stress = every_stress(1)[choice % every_stress(1).size]
  plain = invent(seed, family_for(seed), stress, 1).parts()
  expect plain.all(part => part.safety == 0 and part.rule == :batches)

  parts = invent(seed, family_for(seed), stress, 2).parts()
  expect parts.sum(part => Int(part.safety)) > 0 and Set.of(parts.map(part => part.rule)).size >= 2
}
