// All that the page remembers about a trainee.
import json { Json }
import ./attempt { Attempt }
import ./catalog
import ./grid { Step }
import ./invent
import ./level { level_2_bicycle, suits }
import ./mastering { is_recorded }
import ./progress { Progress }
import ./stress { Stress, closes }

// `number` counts the products that she has started, and `stress` is what this one was built for.
pub data Training is Json { progress: Progress, attempt: Attempt, number: Int, stress: Stress? }

// Everyone starts with the same product, so that a class can talk it over.
const first_seed = 13

pub fn Training.new() -> Training {
  attempt = Attempt(invent.invent(first_seed, catalog.families[0], none, 1), Step.all)
  Training { progress: Progress {}, attempt, number: 1, stress: none }
}

// Forgets everything but the count of products, by which the page tells that it has a new one.
pub fn Training.start_over(edit self) { self = Training { ..Training(), number: @number + 1 } }

// Takes her to level 2, if that's on offer. It may no longer be, in a tab that has fallen behind.
pub fn Training.start_level_2(edit self) {
  claim if old @progress.can_go_on() {
    @progress.is_new_to_level_2() and @attempt.problem == level_2_bicycle and every step: Step {
      @attempt.steps.has(step) == (step is :shortage | :arrival | :closing)
    }
  } else {
    identical(self, old self)
  }

  if not @progress.can_go_on() { return }
  @progress.go_on()
  @attempt = Attempt(level_2_bicycle, @progress.remaining())
  @stress = none
  @number += 1
}

// Hands in the open sheet, if it can be read, and returns whether it did.
pub fn Training.hand_in(edit self) -> Bool {
  claim if not result { identical(self, old self) }
  claim result == (old @attempt.open_part() is not none and old @attempt.draft.is_readable())
  claim @attempt.problem == old @attempt.problem and @attempt.steps == old @attempt.steps
  claim @progress.level == old @progress.level
  claim @attempt.handed_in[..old @attempt.handed_in.size] == old @attempt.handed_in

  // The sheet that she typed is recorded once, each of its rows against her skill in that row.
  spec open = old @attempt.handed_in.size
  claim if result {
    marked = @attempt.sheets()
    @attempt.handed_in.size == open + 1
      and (old @attempt.draft).spells(@attempt.steps_for(open), marked[open].answers)
      and every step: Step {
        is_recorded(
          old @progress.skill(step),
          @progress.skill(step),
          marked[open],
          attempt.orders_of(marked),
          step,
          old @attempt.draft.helped.has(step),
        )
      }
  }

  at = @attempt.open_part() else return false
  helped = copy @attempt.draft.helped
  if not @attempt.hand_in() { return false }
  sheets = @attempt.sheets()
  @progress.record(sheets[at], attempt.orders_of(sheets), helped)
  true
}

// Starts a product that has her mastered rows filled in, and stresses her weakest. Once she has
// mastered them all there would be nothing to do, so she gets a whole product to plan unaided.
pub fn Training.start_next(edit self, seed: Int) {
  require @number < Int.max_value()
  claim never panics
  claim @progress == old @progress and @is_built_for_stress()
  claim if any step: Step { not @progress.has_mastered(step) } {
    every step: Step { @attempt.steps.has(step) == not @progress.has_mastered(step) }
  }

  // If she has a row with an open slip left to master, the product is built for such a row's
  // latest.
  claim if any step: Step {
    not @progress.has_mastered(step) and @progress.skill(step).open_slip() is not none
  } {
    @stress is some(it)
      and @progress.skill(it.step).open_slip() == it.slip
      and @attempt.steps.has(it.step)
  }

  claim if every step: Step { @progress.has_mastered(step) } {
    @attempt.steps == Step.all
  } else {
    @stress is some(it) and @progress.is_weakest(it.step)
  }

  // With no slip open in that row, it's built for an untried one, or else her last one there.
  claim @stress is some(it) and @has_next_best(it)

  if @progress.weakest() is some(step) {
    @start(seed, @progress.remaining(), step)
  } else {
    @start(seed, Step.all, Step.all[@number.floor_mod(Step.all.size)])
  }
}

// Starts a product in which just one row is hers, because she has asked to practice it.
pub fn Training.start_drill(edit self, seed: Int, step: Step) {
  require @number < Int.max_value()
  claim never panics
  claim @progress == old @progress and @attempt.steps == [step] and @stress?.step == step
  claim @is_built_for_stress()
  claim if @progress.skill(step).open_slip() is some(slip) { @stress == Stress { step, slip } }
  claim @stress is some(it) and @has_next_best(it)

  @start(seed, [step], step)
}

// Whether, if its row has no slip open, a stress is for an untried one, or else her last one there.
pub spec fn Training.has_next_best(self, stress: Stress) -> Bool {
  skill = @progress.skill(stress.step)
  if skill.open_slip() is not none { return true }
  if skill.untried.is_empty() { return skill.slip is none or skill.slip == stress.slip }
  any way in skill.untried { way.slip == stress.slip }
}

// Whether the product that she has is of her level, and can close the slip that the page says it's
// built for.
pub spec fn Training.is_built_for_stress(self) -> Bool {
  suits(@progress.level, @attempt.problem.parts())
    and @stress is some(it)
    and (not it.is_possible(@progress.level) or closes(@attempt.problem, it))
}

fn Training.start(edit self, seed: Int, take steps: List<Step>, stressed: Step) {
  require @number < Int.max_value()
  proved require steps.size <= 5
  claim never panics

  stress = @progress.stress_for(stressed)
  family = catalog.family_after(@attempt.problem.items[0].part.kind)
  @attempt = Attempt(invent.invent(seed, family, stress, @progress.level), steps)
  @stress = stress
  @number += 1
}
