// Invents products. Each part is the best of many random ones, judged by how well it would catch
// the slip that she's working on. Nothing here has to be trusted, since a Problem checks its parts.
import random { Rng }
import ./catalog { Family, Place, Shape }
import ./giveaways { count_catches, count_new_slips, count_rows_tested, may_go_unnamed }
import ./grid { Row, Step, weeks }
import ./level { Level, suits }
import ./method
import ./part { Batch, Link, Part, Quantity, Rule }
import ./problem { Problem, called_for, demand_for, lasts, max_parts }
import ./reserve { reserve }
import ./sheet { Sheet }
import ./sizes { all_have_invented_size, can_follow, has_invented_parents, has_parents, most_used }
import ./slips
import ./stress { Stress, can_close, closes, systems_sheet }

const tries_per_part = 60

// For the hardest slip to build for, about one product in 3 has to be thrown away.
const tries_per_product = 100

// Every quantity is a multiple of this, so that the sums can be done in her head.
const unit = 5

// No part starts with more than this to spare, so that its stock fits in a cell. sizes.stet has the
// sum.
const most_spare = 3000

// A product with no stress is a small one, for a beginner.
pub fn invent(seed: Int, family: Family, stress: Stress?, level: Level) -> Problem {
  claim if stress is some(it) and it.is_possible(level) { closes(result, it) }
  claim suits(level, result.parts())
  claim never panics
  claim terminates
  claim result.items.size > 0

  var rng = random.new(seed)
  for _ in 0..tries_per_product {
    problem = propose(edit rng, family, stress, level)
    if not suits(level, problem.parts()) { continue }
    wanted = stress else return problem
    if will_do(problem, wanted) { return problem }
  }

  reserve.at(level)
}

fn will_do(problem: Problem, stress: Stress) -> Bool {
  proved require all_have_invented_size(problem) and problem.items.size > 0
  claim never panics
  claim if result { closes(problem, stress) }

  proof sizes.invented_orders_are_bounded(problem)

  // Her own orders change the parts below, so only the first is sure to be met as it's planned.
  can_close(problem, stress)
    and not may_go_unnamed(stress, systems_sheet(problem.items[0]), problem.orders())
}

fn propose(edit rng: Rng, family: Family, stress: Stress?, level: Level) -> Problem {
  claim never panics
  claim all_have_invented_size(result) and result.items.size >= 3

  var problem = Problem()
  places = family.places(pick_shape(edit rng, stress))
  rules = pick_rules(edit rng, stress, level)
  for at, place in places {
    invariant problem.items.size == at and all_have_invented_size(problem)
    invariant every done, item in problem.items { has_parents(item.part, places[done].parents) }

    outline = outline_part(edit rng, place, stress, rules[at % rules.size], level)
    proof sizes.invented_orders_are_bounded(problem)
    prove has_invented_parents(outline.goes_into, problem.orders())
    is_parent = places.any(other => other.parents.any(parent => parent == at))
    candidates =
      List.filled_by(tries_per_part, _ => vary(edit rng, outline, problem.orders(), stress))
    prove every part in candidates {
      part.goes_into == outline.goes_into and can_follow(part, problem.orders())
    }

    best = candidates.max_by(part => merit(problem, part, stress, is_parent))
      else panic("there are candidates")
    extend(edit problem, best)
  }

  problem
}

// Adds a part whose stock lasts, which a Problem never refuses.
fn extend(edit problem: Problem, part: Part) {
  proved require all_have_invented_size(problem) and problem.items.size < max_parts
  proved require can_follow(part, problem.orders())
  claim never panics
  claim all_have_invented_size(problem) and problem.items.size == old problem.items.size + 1
  claim problem.items[..old problem.items.size] == old problem.items
  claim problem.items[old problem.items.size].part == part

  add_invented(edit problem, part) catch _ { panic("its stock lasts") }
}

// This is apart from `extend` to keep the proof short that no sum overflows.
fn add_invented(edit problem: Problem, part: Part) {
  proved require has_invented_parents(part.goes_into, problem.orders())
  proved require every week in 0..weeks {
    0 <= called_for(part, problem.orders(), week) <= method.max_figure
  }

  claim never panics

  problem.add(part)
}

fn pick<T: Copy>(edit rng: Rng, choices: [T]) -> T { choices[rng.below(choices.size)] }

fn pick_shape(edit rng: Rng, stress: Stress?) -> Shape {
  step = stress?.step else return :triangle
  if step == :use {
    return pick(edit rng, [Shape.diamond, :kite, :kite, :branched])
  }

  pick(edit rng, [Shape.triangle, :diamond, :diamond, :kite])
}

// Returns the rules that a product's parts take in turn. One that the slip is about comes first,
// since only the finished product is sure to be met as it's planned.
fn pick_rules(edit rng: Rng, stress: Stress?, level: Level) -> List<Rule> {
  claim never panics
  claim result.size > 0

  if level == 1 { return [:batches] }
  var rules: List<Rule> = Rule.all
  rng.shuffle(edit rules)
  if stress is some(it) { rules.sort_by(rule => rule != slips.rule_behind(it.slip)) }
  rules
}

// The finished product always has some, and a part keeps more the more things it goes into.
fn pick_safety(edit rng: Rng, place: Place) -> Quantity {
  proved require place.parents.size <= sizes.most_parents
  claim never panics
  claim result <= sizes.most_safety

  if place.parents.is_empty() { return unit * rng.between(1, 2) }
  unit * pick(edit rng, [0, 2, 3, 4, 5]) * place.parents.size
}

// Settles where a part goes, how long it takes and its safety stock. The search would otherwise
// always favor the shortest delay, which leaves the most room on the sheet.
fn outline_part(edit rng: Rng, place: Place, stress: Stress?, rule: Rule, level: Level) -> Part {
  proved require place.parents.size <= sizes.most_parents
  claim never panics
  claim has_parents(result, place.parents)
    and result.lead <= sizes.longest_lead
    and result.sales == [0; weeks]
  claim result.safety <= sizes.most_safety

  is_shared = place.parents.size > 1
  var counts = if stress?.step == :use { [2, 3, 4] } else { [1, 2, 3] }
  rng.shuffle(edit counts)

  var goes_into = List<Link>()
  for at, parent in place.parents {
    goes_into.push(Link { parent, quantity: if is_shared { counts[at] } else { place.kind.count } })
  }

  lead = if place.parents.is_empty() {
    1
  } else if stress?.step == :order and not is_shared {
    2
  } else {
    rng.between(1, 2)
  }

  safety = if level == 1 { 0 } else { pick_safety(edit rng, place) }
  Part { kind: place.kind, stock: safety, lead, batch: 1, goes_into, safety, rule }
}

// Gives a part random sales, stock, deliveries and a batch size, in proportion to its demand.
fn vary(edit rng: Rng, outline: Part, orders: [Row], stress: Stress?) -> Part {
  proved require has_invented_parents(outline.goes_into, orders)
  proved require outline.lead <= sizes.longest_lead
    and outline.sales == [0; weeks]
    and outline.safety <= sizes.most_safety
  claim never panics
  claim result.goes_into == outline.goes_into and can_follow(result, orders)

  proof sizes.calls_are_bounded(outline.goes_into, orders)
  var part = outline
  if part.goes_into.is_empty() {
    for week in 1..weeks {
      if rng.below(weeks + 2) < week { part.sales[week] = unit * rng.between(1, 5) }
    }
  }

  prove every week in 0..weeks {
    0 <= part.sales[week] <= (if part.goes_into.is_empty() { sizes.most_sold } else { 0 })
  }

  demand = demand_for(part, orders)
  prove every week in 0..weeks { 0 <= demand[week] <= most_used(part.goes_into) }
  peak = demand.max() else 0
  prove 0 <= peak <= most_used(part.goes_into)
  part.batch = pick_batch(edit rng, peak)

  // A forgotten delivery only shows in a shortage if it comes in a busy week, and those are late.
  last_delivery = if stress?.slip == :forgot_delivery { weeks - 2 } else { weeks / 2 }
  if rng.chance(0.7) { part.on_order[rng.between(1, last_delivery)] = part.batch }

  prove 0 <= demand[..part.lead].sum() <= sizes.most_used_in_lead

  // The stock has to last until a first order could come.
  spare = unit * rng.between(1, max(min(peak, most_spare) / unit, 2))
  part.stock = part.safety + demand[..part.lead].sum() + spare
  part
}

fn pick_batch(edit rng: Rng, peak: Int) -> Batch {
  proved require 0 <= peak <= method.max_figure
  claim never panics
  claim result <= max(peak * 3 / 4, 20)

  batches = [10, 15, 20, 25, 30, 40, 50, 60, 75, 100, 150, 200, 250]
  suitable = batches.filter(size => min(peak / 5, 250) <= size <= max(peak * 3 / 4, 20))
  pick(edit rng, suitable)
}

// How good a candidate is for a problem's next part. The fields are compared in order, so each only
// settles a tie in those above it.
data Merit {
  // Its orders that leave the parts below it time to be ordered, of which two are enough.
  useful_orders: Int,
  catches_slip: Bool,
  // How many other slips it would catch, so that every row takes some thought.
  other_slips: Int,
  // Its figures that would give the slip away, of which three are enough.
  catches: Int,
}

Merit is Ordered

fn merit(problem: Problem, part: Part, stress: Stress?, is_parent: Bool) -> Merit {
  proved require all_have_invented_size(problem) and problem.items.size < max_parts
  proved require can_follow(part, problem.orders())
  claim never panics

  var extended = problem
  extend(edit extended, part)
  sheet = systems_sheet(extended.items[problem.items.size])
  orders = problem.orders()
  proof sizes.invented_orders_are_bounded(problem)
  prove sizes.cannot_overflow(sheet, orders)

  // A parent's orders have to come late enough for the parts below it to be ordered in their turn.
  first_useful = if not is_parent { 0 } else if part.goes_into.is_empty() { 4 } else { 2 }
  useful_orders = sheet.figures.order[first_useful..].count(order => order > 0)

  catches = if stress is some(it) { count_catches(it, sheet, orders) } else { 0 }
  Merit {
    useful_orders: min(useful_orders, 2),
    catches_slip: catches > 0,
    other_slips: count_rows_tested(sheet, orders) + count_new_slips(sheet, orders),
    catches: min(catches, 3),
  }
}
