import ./catalog
import ./method { max_figure }

fn every_stress() -> List<Stress> {
  Step.all.flat_map(step => slips.slips_in(step).map(slip => Stress { step, slip }))
}

fn family_for(seed: Int) -> Family { catalog.families[seed.floor_mod(catalog.families.size)] }

// Plays a trainee who makes the slip throughout one row of each part, and returns whether the
// marking names it at least once.
fn is_caught(problem: Problem, stress: Stress) -> Bool {
  orders = problem.orders()
  for planned in problem.items {
    if stress.step == :use and planned.part.goes_into.is_empty() { continue }
    var answers = method.no_answers
    guesses = slips.guesses(Sheet(planned, planned.demand, answers), orders, stress.step)
    guess = guesses.first_where(it => it.way.slip == stress.slip) else continue
    for week in 0..weeks { answers.row(stress.step)[week] = guess.row[week] }

    findings = slips.findings(Sheet(planned, planned.demand, answers), orders)
    if findings.any(finding => finding.slip == stress.slip) { return true }
  }

  false
}

test "a product catches the slip that it was built for" {
  set_time_limit(120s)
  for stress in every_stress() {
    for seed in 0..40 {
      expect (seed, stress, is_caught(invent(seed, family_for(seed), stress), stress))
        == (seed, stress, true)
    }
  }
}

test "a product ends in a shared part, and every part has an order to place" (
  seed: Int,
  choice: u8,
) {
  stress = every_stress().get(choice % 16)
  problem = invent(seed, family_for(seed), stress)
  expect problem.items[problem.items.size - 1].part.is_shared()
  for item in problem.items {
    expect item.figures.order.sum() == item.figures.arrival.sum() > 0
    expect grid.working_order.all(cell => 0 <= item.figures.at(cell) <= max_figure)
  }
}

test "a beginner's product has three parts" (seed: Int) {
  expect invent(seed, family_for(seed), none).items.size == 3
}

test "a forgotten delivery is caught in a product whose demand all comes late" {
  stress = Stress { step: :shortage, slip: :forgot_delivery }
  expect is_caught(invent(279, family_for(279), stress), stress)
}
