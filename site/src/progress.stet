// Her level, which rows she has mastered, and so what her next product should ask of her.
import json { Json }
import ./grid { Row, Step }
import ./level { Level }
import ./mastering { Skill, is_recorded, mastery }
import ./sheet { Sheet }
import ./slips { Way }
import ./stress { Stress }

// No row is mastered at level 2 with a slip open or untried.
pub data Progress is Json { skills: [Skill; 5] = [Skill {}; 5], level: Level = 1 }
  where level == 1 or skills.all(skill => skill.streak < mastery or skill.is_clear())

pub fn Progress.skill(self, step: Step) -> edit Skill { @skills[Int(step)] }

pub fn Progress.has_mastered(self, step: Step) -> Bool { @skill(step).streak == mastery }

pub fn Progress.can_go_on(self) -> Bool {
  claim result == (@level == 1 and every step: Step { @skill(step).streak == 3 })

  @level == 1 and @remaining().is_empty()
}

// Whether only Use and Orders are mastered, no slip is open, and every new one is untried.
pub spec fn Progress.is_new_to_level_2(self) -> Bool {
  @level == 2 and every step: Step {
    skill = @skill(step)
    skill.streak == (if step is :use | :order { 3 } else { 0 })
      and skill.open_ways().is_empty()
      and every way: Way {
        skill.untried.has(way) == (way.slip.level == 2 and slips.slips_in(step).has(way.slip))
      }
  }
}

// Goes on to level 2, where the rows that have new slips are to be mastered again.
pub fn Progress.go_on(edit self) {
  require @can_go_on()
  claim @is_new_to_level_2()

  var skills = @skills
  for step in Step.all {
    untried = Way.all.filter(way => way.slip.level == 2 and slips.slips_in(step).has(way.slip))

    // Left as none, `open` would bring back an older page's last slip once the run is 0.
    skills[Int(step)] = Skill {
      ..@skill(step),
      streak: if untried.is_empty() { mastery } else { 0 },
      open: [],
      untried,
    }
  }

  self = Progress { skills, level: 2 }
}

// Takes account of a sheet that she has handed in. `helped` has the rows in which she was shown the
// working.
pub fn Progress.record(edit self, sheet: Sheet, orders: [Row], helped: [Step]) {
  claim @level == old @level
  claim every step: Step {
    is_recorded(old @skill(step), @skill(step), sheet, orders, step, helped.has(step))
  }

  for step in Step.all { @skill(step).record(sheet, orders, step, helped.has(step)) }
}

// Returns the rows that she hasn't mastered.
pub fn Progress.remaining(self) -> List<Step> {
  claim every step: Step { result.has(step) == (@skill(step).streak < mastery) }

  Step.all.filter(step => not @has_mastered(step))
}

// Whether a row is unmastered, and no other unmastered row should be stressed before it.
pub spec fn Progress.is_weakest(self, step: Step) -> Bool {
  (skill, is_open) = (@skill(step), not @skill(step).open_ways().is_empty())
  skill.streak < mastery and every other in @skills {
    if other.streak < mastery {
      if is_open == not other.open_ways().is_empty() {
        skill.streak <= other.streak
      } else {
        is_open
      }
    }
  }
}

// Returns the remaining row that she's furthest from mastering, of those with an open slip if there
// are any. Between equals, one in which she has made a known slip comes first.
pub fn Progress.weakest(self) -> Step? {
  claim (result is none) == every step: Step { @has_mastered(step) }
  claim if result is some(step) { @is_weakest(step) }

  @remaining().min_by(step => {
    skill = @skill(step)
    (skill.open_slip() is none, skill.streak, skill.slip is none)
  })
}

// Returns what to stress in a row, which is its latest open slip, or else an untried one, or else
// her last slip there, or else the commonest.
pub fn Progress.stress_for(self, step: Step) -> Stress {
  claim if @skill(step).suits(step, @level) { result.is_possible(@level) }

  skill = @skill(step)
  Stress {
    step,
    slip: skill.open_slip()
      else skill.untried.first()?.slip
      else skill.slip
      else slips.slips_in(step)[0],
  }
}
