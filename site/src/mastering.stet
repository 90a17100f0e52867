// How she masters one row: her run in it, and the slips that hold the run back.
import json { Json }
import ./diagnosis
import ./grid { Cell, Row, Step, Week, weeks }
import ./guesses { guesses }
import ./level { Level, suits }
import ./sheet { Sheet }
import ./slipping { would_show }
import ./slips { Slip, Way }
import ./stress { Stress }

// She has mastered a row once she gets it right on this many parts running.
pub const mastery = 3

pub type Streak = Int where 0 <= it <= mastery

// `slip` is the last one that she was seen to make in the row, though it may have closed since.
// `open` is none until a sheet has changed it, so read it through `open_ways`. `untried` has level
// 2's ways of slipping that no part that counted would have shown yet.
pub data Skill is Json {
  streak: Streak = 0,
  slip: Slip? = none,
  open: List<Way>? = none,
  untried: List<Way> = [],
}

// Returns the ways of slipping that she hasn't yet shown she has stopped, with the latest last.
pub fn Skill.open_ways(self) -> List<Way> {
  // Work from an older page has just her last slip, and not how she made it or whether she has
  // stopped. So that's open in every way, unless she had mastered the row.
  @open else Way.all.filter(way => way.slip == @slip and @streak < mastery)
}

// Returns the latest of the row's open slips.
pub fn Skill.open_slip(self) -> Slip? { @open_ways().last()?.slip }

// Whether no slip is open or untried.
pub fn Skill.is_clear(self) -> Bool { @open_ways().is_empty() and @untried.is_empty() }

// Whether it has only slips that can be made in this row, at this level.
pub spec fn Skill.suits(self, step: Step, level: Level) -> Bool {
  (if @slip is some(last) { Stress { step, slip: last }.is_possible(level) })
    and (every way in @open_ways() { Stress { step, slip: way.slip }.is_possible(level) })
    and every way in @untried { Stress { step, slip: way.slip }.is_possible(level) }
}

// Takes account of one row of a sheet that she has handed in.
pub fn Skill.record(edit self, sheet: Sheet, orders: [Row], step: Step, was_helped: Bool) {
  claim is_recorded(old self, self, sheet, orders, step, was_helped)

  // `is_recorded` leaves open which slip is the latest. It's the one named in the latest week.
  claim every week in 0..weeks {
    if is_last_named(sheet, orders, step, week) {
      @slip == diagnosis.diagnose(sheet, orders, Cell { step, week }) and @open_slip() == @slip
    }
  }

  // So a mistake with no name changes neither her last slip nor the order of the open ones.
  claim if every week in 0..weeks {
    diagnosis.diagnose(sheet, orders, Cell { step, week }) is none
  } {
    @slip == old @slip and (not has_mistake(sheet, step) or @open_ways() == old @open_ways())
  }

  // She gains only slips that a product of her level can close.
  claim if (old self).suits(step, 2) { @suits(step, 2) }
  claim if (old self).suits(step, 1) and suits(1, [sheet.part]) { @suits(step, 1) }

  if sheet.marks(step).has(:mistake) {
    @open = with_slips_named(@open_ways(), sheet, orders, step)
    @streak = 0
    @slip = last_slip_named(sheet, orders, step) else @slip
  } else if not was_helped and shows_skill(sheet, step) {
    @open = @open_ways().filter(way => not diagnosis.rules_out(sheet, orders, step, way))
    @untried = @untried.filter(way => not diagnosis.rules_out(sheet, orders, step, way))

    // Nobody masters the use without adding up a shared part's.
    can_master = @is_clear() and (step != :use or sheet.part.is_shared())
    if @streak < mastery - 1 or (can_master and @streak < mastery) { @streak += 1 }
  }
}

spec fn has_mistake(sheet: Sheet, step: Step) -> Bool {
  any week in 0..weeks { sheet.mark(Cell { step, week }) == :mistake }
}

spec fn is_last_named(sheet: Sheet, orders: [Row], step: Step, week: Week) -> Bool {
  diagnosis.diagnose(sheet, orders, Cell { step, week }) is not none
    and every later in week + 1..weeks {
      diagnosis.diagnose(sheet, orders, Cell { step, week: later }) is none
    }
}

// Adds the ways behind each mistake in a row. A slip that's named again becomes the latest.
fn with_slips_named(earlier: [Way], sheet: Sheet, orders: [Row], step: Step) -> List<Way> {
  claim every way: Way {
    result.has(way)
      == (earlier.has(way) or any week in 0..weeks {
        diagnosis.ways_behind(sheet, orders, Cell { step, week }).has(way)
      })
  }

  claim every week in 0..weeks {
    if is_last_named(sheet, orders, step, week) {
      result.last()?.slip == diagnosis.diagnose(sheet, orders, Cell { step, week })
    }
  }

  claim if every week in 0..weeks {
    diagnosis.diagnose(sheet, orders, Cell { step, week }) is none
  } {
    result == earlier
  }

  var open: List<Way> = earlier
  for week in 0..weeks {
    // The list is untouched until a slip is named.
    invariant if every done in 0..week {
      diagnosis.diagnose(sheet, orders, Cell { step, week: done }) is none
    } {
      open == earlier
    }

    invariant every done in 0..week {
      if is_last_named(sheet, orders, step, done) {
        open.last()?.slip == diagnosis.diagnose(sheet, orders, Cell { step, week: done })
      }
    }

    invariant every way: Way {
      open.has(way)
        == (earlier.has(way) or any done in 0..week {
          diagnosis.ways_behind(sheet, orders, Cell { step, week: done }).has(way)
        })
    }

    ways = diagnosis.ways_behind(sheet, orders, Cell { step, week })
    slip = ways.first()?.slip else continue
    latest = Way.all.filter(way => way.slip == slip and (ways.has(way) or open.has(way)))
    prove latest.has(ways[0])
    prove every way: Way {
      latest.has(way) == (ways.has(way) or (way.slip == slip and open.has(way)))
    }

    open = open.filter(way => way.slip != slip) + latest
    prove open.last()?.slip == slip
  }

  open
}

fn last_slip_named(sheet: Sheet, orders: [Row], step: Step) -> Slip? {
  claim if result is some(slip) { slips.slips_in(step).has(slip) }
  claim (result is none) == every week in 0..weeks {
    diagnosis.diagnose(sheet, orders, Cell { step, week }) is none
  }

  claim every week in 0..weeks {
    if is_last_named(sheet, orders, step, week) {
      result == diagnosis.diagnose(sheet, orders, Cell { step, week })
    }
  }

  for week in reverse 0..weeks {
    if diagnosis.diagnose(sheet, orders, Cell { step, week }) is some(slip) { return slip }
  }

  none
}

fn shows_skill(sheet: Sheet, step: Step) -> Bool {
  sheet.marks(step).all(mark => mark is :right | :carried) and sheet.takes_skill(step)
}

// Whether a row's skill has changed as the rules for mastering a row say, after one sheet. It's
// written apart from `Skill.record`, its helpers and `mastery`, so that it can't share their
// faults.
pub spec fn is_recorded(
  before: Skill,
  after: Skill,
  sheet: Sheet,
  orders: [Row],
  step: Step,
  was_helped: Bool,
) -> Bool {
  opaque

  if any week in 0..weeks { sheet.mark(Cell { step, week }) == :mistake } {
    // The run ends, nothing closes or is tried, and what opens is just what's behind her mistakes.
    return after.streak == 0 and after.untried == before.untried and every way: Way {
      after.open_ways().has(way)
        == (before.open_ways().has(way) or any week in 0..weeks {
          diagnosis.ways_behind(sheet, orders, Cell { step, week }).has(way)
        })
    }
  }

  counts = not was_helped
    and (every week in 0..weeks { sheet.mark(Cell { step, week }) is :right | :carried })
    and (any week in 0..weeks { sheet.figures.row(step)[week] != 0 })
    and (any week in 0..weeks { sheet.figures.use[week] != 0 })
  if not counts { return after == before }

  may_be_third = after.open_ways().is_empty()
    and after.untried.is_empty()
    and (step != :use or sheet.part.goes_into.size > 1)
  earns = before.streak < 2 or (before.streak == 2 and may_be_third)
  after.streak == before.streak + (if earns { 1 } else { 0 })
    and after.slip == before.slip
    and after.open_ways()
      == before.open_ways().filter(way => not would_show(way, sheet, orders, step))
    and after.untried == before.untried.filter(way => not would_show(way, sheet, orders, step))
}

// The right answer never costs her a run or opens a slip, unless it could be a blank row.
pub proof fn systems_row_costs_nothing(
  before: Skill,
  after: Skill,
  sheet: Sheet,
  orders: [Row],
  step: Step,
  was_helped: Bool,
) {
  require is_recorded(before, after, sheet, orders, step, was_helped)
  require sheet.figures.row(step) == sheet.system.row(step)
  require any week in 0..weeks { sheet.system.row(step)[week] != 0 }
  claim after.streak >= before.streak
  claim every way in after.open_ways() { before.open_ways().has(way) }
}

// A row with a figure that's back on track never adds to a run or closes a slip. If it has no
// mistake either, it changes nothing.
pub proof fn back_on_track_earns_nothing(
  before: Skill,
  after: Skill,
  sheet: Sheet,
  orders: [Row],
  step: Step,
  was_helped: Bool,
) {
  require is_recorded(before, after, sheet, orders, step, was_helped)
  require any week in 0..weeks { sheet.mark(Cell { step, week }) == :back_on_track }
  claim after.streak <= before.streak
  claim every way in before.open_ways() { after.open_ways().has(way) }
  claim after == before or any week in 0..weeks { sheet.mark(Cell { step, week }) == :mistake }
}

// A slip that she has been told of holds her back until she shows that she has stopped.
pub proof fn no_slip_is_mastered(
  before: Skill,
  after: Skill,
  sheet: Sheet,
  orders: [Row],
  step: Step,
  was_helped: Bool,
) {
  require is_recorded(before, after, sheet, orders, step, was_helped)

  // Every slip that the page names in the row is open.
  claim every week in 0..weeks {
    if diagnosis.diagnose(sheet, orders, Cell { step, week }) is some(slip) {
      after.open_ways().any(way => way.slip == slip)
    }
  }

  // A row never becomes mastered with a slip open or untried.
  claim if after.streak == mastery and (before.streak < mastery or before.is_clear()) {
    after.is_clear()
  }

  // So as long as she writes just what an open slip gives, she doesn't master the row.
  claim every guess in guesses(sheet, orders, step) {
    if before.open_ways().has(guess.way) and guess.row == sheet.figures.row(step) {
      after.open_ways().has(guess.way) and (after.streak < mastery or before.streak == mastery)
    }
  }
}
