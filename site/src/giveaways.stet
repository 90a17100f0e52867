// How plainly a slip would show on the system's sheet for a part, by which products are chosen.
import ./grid { Cell, Row, Step, Week, weeks }
import ./guesses { Guess, guesses }
import ./sheet { Sheet }
import ./sizes
import ./slips { Slip }

// Returns how many figures in a row would give a slip away, because it makes them wrong, and not
// zero, in a way that no other slip does.
pub fn count_giveaways(sheet: Sheet, orders: [Row], step: Step, slip: Slip) -> Int {
  proved require sizes.is_small(sheet, orders)
  claim never panics

  all = guesses(sheet, orders, step)
  var count = 0
  for week in 0..weeks {
    expected = sheet.expected(Cell { step, week })
    is_telling = all.any(mine => {
      mine.way.slip == slip and mine.row[week] != expected and is_distinct(mine, all, week)
    })

    if is_telling { count += 1 }
  }

  count
}

// Whether the first wrong figure that a slip leads to gives it away, whichever way it's made. Her
// sheet is the system's up to there, so the slip is then sure to be named.
pub fn is_given_away_at_once(sheet: Sheet, orders: [Row], step: Step, slip: Slip) -> Bool {
  proved require sizes.is_small(sheet, orders)
  claim never panics

  all = guesses(sheet, orders, step)
  all.filter(mine => mine.way.slip == slip).all(mine => {
    for week in 0..weeks {
      if mine.row[week] != sheet.figures.row(step)[week] { return is_distinct(mine, all, week) }
    }

    false
  })
}

// Whether a guess has a figure that could be neither a blank nor another slip's.
fn is_distinct(mine: Guess, all: [Guess], week: Week) -> Bool {
  figure = mine.row[week]
  figure != 0
    and not all.any(other => other.way.slip != mine.way.slip and other.row[week] == figure)
}
