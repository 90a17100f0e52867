// Which rows she has mastered, and so what her next product should ask of her.
import json { Json }
import ./grid { Cell, Row, Step, weeks }
import ./invent { Stress }
import ./sheet { Sheet }
import ./slips { Slip }

// She has mastered a row once she gets it right on this many parts running.
pub const mastery = 3

pub type Streak = Int where 0 <= it <= mastery

// `slip` is the last one that she was seen to make in the row.
pub data Skill is Json { streak: Streak = 0, slip: Slip? = none }

pub data Progress is Json { skills: [Skill; 5] = [Skill {}; 5] }

pub fn Progress.skill(self, step: Step) -> edit Skill { @skills[Int(step)] }

pub fn Progress.has_mastered(self, step: Step) -> Bool { @skill(step).streak == mastery }

// Takes account of a sheet that she has handed in. `helped` has the rows in which she was shown the
// working.
pub fn Progress.record(edit self, sheet: Sheet, orders: [Row], helped: [Step]) {
  for step in Step.all { @skill(step).record(sheet, orders, step, helped.has(step)) }
}

fn Skill.record(edit self, sheet: Sheet, orders: [Row], step: Step, was_helped: Bool) {
  spec has_mistake = any week in 0..weeks { sheet.mark(Cell { step, week }) == :mistake }

  // Only a mistake in the row itself sets her back, so one that was carried into it never does.
  claim if has_mistake { @streak == 0 } else { old @streak <= @streak <= old @streak + 1 }
  claim if was_helped { @streak <= old @streak }

  if sheet.marks(step).find(:mistake) is some(week) {
    @streak = 0
    @slip = slips.diagnose(sheet, orders, Cell { step, week }) else @slip
  } else if not was_helped and shows_skill(sheet, step) {
    // Nobody masters the use without adding up a shared part's.
    most = if step == :use and not sheet.part.is_shared() { mastery - 1 } else { mastery }
    if @streak < most { @streak += 1 }
  }
}

// A row of zeros may follow from her other figures, but it takes no skill to leave one blank.
fn shows_skill(sheet: Sheet, step: Step) -> Bool {
  sheet.marks(step).all(mark => mark is :right | :carried)
    and sheet.figures.row(step).any(figure => figure != 0)
}

// Returns the rows that she hasn't mastered.
pub fn Progress.remaining(self) -> List<Step> {
  claim every step: Step { result.has(step) == (@skill(step).streak < mastery) }

  Step.all.filter(step => not @has_mastered(step))
}

// Returns the remaining row that she's furthest from mastering. Between equals, one in which she
// has made a known slip comes first.
pub fn Progress.weakest(self) -> Step? {
  @remaining().min_by(step => (@skill(step).streak, @skill(step).slip is none))
}

// Returns what to stress in a row, which is her own last slip there, or else the commonest.
pub fn Progress.stress_for(self, step: Step) -> Stress {
  Stress { step, slip: @skill(step).slip else slips.slips_in(step)[0] }
}
