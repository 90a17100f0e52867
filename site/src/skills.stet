// How close she is to mastering each row, with a way to practice any one of them alone.
import icons { Icon }
import widgets/dialog
import ./grid { Step }
import ./mastering { Skill, mastery }
import ./part_page
import ./slips { Slip }
import ./trainee
import ./wording

pub view Skills(...section) {
  <section class="paper" ...>
    <h2>"Your rows"</h2>
    <p class="muted">
      "Get a row right on {mastery} parts running, and new products come with it filled in. "
      "A slip holds it back until you get a part right where that slip would have shown."
      if trainee.level == 2 {
        " A row also waits until you've met each new case in it, and got that part right unaided."
      }
    </p>
    <ul>
      for step in Step.all {
        <SkillRow step={step} skill={trainee.current.progress.skill(step)}/>
      }
    </ul>
  </section>
}

view SkillRow(step: Step, skill: Skill) {
  action drill() {
    skip if running

    if trainee.attempt.is_under_way() and not await confirm_leaving() { return }
    trainee.start_drill(step)
    part_page.focus_open_sheet()
  }

  <li class.mastered={skill.streak == mastery}>
    <span class="pips" role="img" aria-label="{step.label}: {skill.streak} of {mastery}">
      for pip in 0..mastery { <i class.earned={pip < skill.streak}></i> }
    </span>
    <div>
      <b>{step.label}</b> " " <small>{status(step, skill)}</small>
      if yet_to_meet(skill) is some(cases) {
        " " <small class="untried">"Yet to meet {cases}"</small>
      }
    </div>
    <button class="ghost small" aria-label="Drill {step.label} alone" on.click={drill()}>
      <Icon name={icons.target}/>"Drill"
    </button>
  </li>
}

fn status(step: Step, skill: Skill) -> Text {
  if skill.streak == mastery { return "Mastered" }
  if skill.open_slip() is some(slip) { return slip.title }
  if step == :use and skill.streak == mastery - 1 { return "1 to go, on a shared part" }
  "{mastery - skill.streak} to go"
}

// Says what would try her untried slips, without naming them, since she hasn't made them. One
// that's open she has met already.
fn yet_to_meet(skill: Skill) -> Text? {
  unmet = skill.untried.filter(way => not skill.open_ways().has(way))
  if unmet.is_empty() {
    none
  } else {
    wording.list_text(unmet.map(way => Text(trial_for(way.slip))))
  }
}

table trial_for(slip: Slip) -> Str {
  :forgot_safety    => "a week that dips into safety stock"
  :minimum_ignored  => "a shortage under a minimum"
  :minimum_as_batch => "a shortage over a minimum"
  :next_week_missed => "an order that covers two weeks"
  :safety_taken_off => "a part with safety stock"
  else              => "a part that tests this row"
}

fn confirm_leaving() -> Bool {
  await dialog.confirm(
    "Leave this product unfinished?",
    detail: "The sheets that you've checked still count toward your rows.",
    accept: "Start the drill",
    decline: "Keep working",
  )
}
