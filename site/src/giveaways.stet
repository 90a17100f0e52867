// How plainly a slip would show on the system's sheet for a part, by which products are chosen.
import ./grid { Cell, Row, Step, Week, weeks }
import ./guesses { Guess, guesses }
import ./level { suits }
import ./sheet { Sheet }
import ./sizes
import ./slips { Slip, slips_in }
import ./stress { Stress }

// Whether she could keep a slip all through a part, and never have it named. Zeros are taken for
// blanks, and the system's figures are back on track, so those name nothing.
pub fn may_go_unnamed(stress: Stress, sheet: Sheet, orders: [Row]) -> Bool {
  proved require sizes.cannot_overflow(sheet, orders)
  claim never panics

  part = sheet.part
  if stress.slip == :too_few_batches {
    // If rounding down begins with a 0, she's a batch behind, and the rest can be the system's.
    first = sheet.figures.shortage.first_where(it => it % part.batch != 0) else return true
    first < part.batch
  } else if stress.step == :shortage and part.safety > 0 {
    // With safety stock, her mistakes can be just zeros, or a row that another slip gives too.
    not is_given_away_at_once(sheet, orders, stress.step, stress.slip)
  } else {
    false
  }
}

// Returns how many figures would catch the slip that a product is built for.
pub fn count_catches(stress: Stress, sheet: Sheet, orders: [Row]) -> Int {
  proved require sizes.cannot_overflow(sheet, orders)
  claim never panics

  // Only this slip steers the choice of every part away from going unnamed. For the others, a whole
  // product is thrown away afterward.
  if stress.slip == :too_few_batches and may_go_unnamed(stress, sheet, orders) { return 0 }
  count_giveaways(sheet, orders, stress.step, stress.slip)
}

// Returns how many of a sheet's rows would give away their commonest slip.
pub fn count_rows_tested(sheet: Sheet, orders: [Row]) -> Int {
  proved require sizes.cannot_overflow(sheet, orders)
  claim never panics
  claim 0 <= result <= 5

  Step.all.count(step => count_giveaways(sheet, orders, step, slips_in(step)[0]) > 0)
}

// Returns how many of level 2's slips a sheet would give away, so that its safety stock and its
// rule make a difference.
pub fn count_new_slips(sheet: Sheet, orders: [Row]) -> Int {
  proved require sizes.cannot_overflow(sheet, orders)
  claim never panics

  // There are five rows, and none has more than five slips.
  claim 0 <= result <= 25

  if suits(1, [sheet.part]) { return 0 }
  Step.all.sum(step => slips_in(step).count(slip => {
    slip.level == 2 and count_giveaways(sheet, orders, step, slip) > 0
  }))
}

// Returns how many figures in a row would give a slip away, because it makes them wrong, and not
// zero, in a way that no other slip does.
fn count_giveaways(sheet: Sheet, orders: [Row], step: Step, slip: Slip) -> Int {
  proved require sizes.cannot_overflow(sheet, orders)
  claim never panics

  all = guesses(sheet, orders, step)
  var count = 0
  for week in 0..weeks {
    expected = sheet.expected(Cell { step, week })
    is_telling = all.any(mine => {
      mine.way.slip == slip and mine.row[week] != expected and is_distinct(mine, all, week)
    })

    if is_telling { count += 1 }
  }

  count
}

// Whether the first wrong figure that a slip leads to gives it away, whichever way it's made. Her
// sheet is the system's up to there, so the slip is then sure to be named.
fn is_given_away_at_once(sheet: Sheet, orders: [Row], step: Step, slip: Slip) -> Bool {
  proved require sizes.cannot_overflow(sheet, orders)
  claim never panics

  all = guesses(sheet, orders, step)
  all.filter(mine => mine.way.slip == slip).all(mine => {
    for week in 0..weeks {
      if mine.row[week] != sheet.figures.row(step)[week] { return is_distinct(mine, all, week) }
    }

    false
  })
}

// Whether a guess has a figure that could be neither a blank nor another slip's.
fn is_distinct(mine: Guess, all: [Guess], week: Week) -> Bool {
  figure = mine.row[week]
  figure != 0
    and not all.any(other => other.way.slip != mine.way.slip and other.row[week] == figure)
}
