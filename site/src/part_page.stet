// One part's page: what she's told about the part, its sheet, and what to do next.
import icons { Icon }
import widgets/dialog
import ./coach { Findings, Overdue, Prompt, Verdict }
import ./grid { Cell, Step }
import ./method { max_figure }
import ./part { Part }
import ./sheet { Mark, Sheet }
import ./trainee
import ./wording { cell_name }
import ./worksheet { Worksheet, cell_id }

pub fn first_cell(at: Size) -> Cell {
  Cell { step: trainee.attempt.steps_for(at).first() else :use, week: 0 }
}

// Puts the focus where she starts on the open sheet.
pub fn focus_open_sheet() {
  if trainee.attempt.open_part() is some(at) { Window.focus(cell_id(first_cell(at))) }
}

// `on.next` asks for whatever follows this part.
pub view PartPage(at: Size, sheet: Sheet, on.next) {
  live is_open = trainee.attempt.open_part() == at
  var selected = if @is_open {
    first_cell(at)
  } else {
    sheet.mistakes().first() else first_cell(at)
  }

  var was_refused = false
  var revealed: Cell? = none
  live is_hers = trainee.attempt.steps_for(at).has(@selected.step)
  live known = trainee.attempt.draft.known(sheet.part, trainee.attempt.steps_for(at))
  live has_sources = method.sources(sheet.part, @selected).all(cell => @known.at(cell))
  live shows_working = not @is_open or (@has_sources and (not @is_hers or @revealed == @selected))

  fn reveal_working() {
    trainee.note_help(@selected.step)
    @revealed = @selected
    Window.focus(cell_id(@selected))
  }

  action check() {
    skip if running

    if trainee.attempt.draft.first_unreadable() is some(cell) {
      @was_refused = true
      return Window.focus(cell_id(cell))
    }

    seen = copy trainee.attempt
    if seen.has_empty_sheet() and not await confirm_empty() { return }
    if not trainee.hand_in(seen) { return }
    first_mistake = trainee.sheets[at].mistakes().first()
    Window.focus(first_mistake.map(cell => cell_id(cell)) else "next")
  }

  <Facts
    part={sheet.part}
    brief={
      if @is_open {
        brief(trainee.attempt.steps_for(at))
      } else {
        "Pick any figure to see its working."
      }
    }
  />
  <Worksheet
    at={at}
    sheet={sheet}
    selected={edit @selected}
    shows_sources={@shows_working}
    on.finish={Window.focus("check")}
    on.ask={if @has_sources and not @shows_working { reveal_working() }}
  />
  if @is_open {
    <Overdue sheet={sheet} has_reached={@known.arrival[..sheet.part.lead].all(it => it)}/>
    <Prompt
      sheet={sheet}
      cell={@selected}
      shows_working={@shows_working}
      can_ask={@has_sources}
      on.ask={reveal_working()}
    />
    <footer class="actions">
      <button id="check" class="primary" on.keydown={ignore_repeat(event)} on.click={check()}>
        <Icon name={icons.check_check}/>"Check this sheet"
      </button>
      if @was_refused and trainee.attempt.draft.first_unreadable() is some(cell) {
        <p class="danger" role="alert">
          "{cell_name(cell)} needs a whole number, up to {max_figure} and with no commas."
        </p>
      } else {
        <p class="muted">"A blank counts as 0. " <kbd>"Enter"</kbd> " goes to the next figure."</p>
      }
    </footer>
  } else {
    <Verdict sheet={sheet} cell={@selected}/>
    <Findings sheet={sheet} on.pick={Window.focus(cell_id(value))}/>
    <footer class="actions">
      <Tally sheet={sheet}/>
      <button id="next" class="primary end" on.keydown={ignore_repeat(event)} on.click={on.next()}>
        if trainee.attempt.problem.items.get(at + 1) is some(item) {
          "Next: {item.part.kind.label}"
        } else {
          "See the results"
        }
        <Icon name={icons.arrow_right}/>
      </button>
    </footer>
  }
}

// Enter brings the focus to these buttons, so it mustn't press them too if it's held down.
fn ignore_repeat(event: KeyEvent) {
  if event.repeat and event.key == "Enter" { event.prevent_default() }
}

fn confirm_empty() -> Bool {
  await dialog.confirm(
    "Check an empty sheet?",
    detail: "Every blank counts as 0, and a sheet can't be changed once it's checked.",
    accept: "Check it",
    decline: "Keep working",
  )
}

fn brief(steps: [Step]) -> Text {
  request = "Fill in {wording.list_text(steps.map(step => Text(step.label)))}."
  is_all_hers = Step.all.all(step => step == :use or steps.has(step))
  if is_all_hers { request } else { "{request} The other rows keep up with your figures." }
}

view Facts(part: Part, brief: Str) {
  <header class="facts">
    <hgroup>
      <h2><Icon name={part.kind.icon}/>{part.kind.label}</h2>
      <p>{brief}</p>
    </hgroup>
    <dl class.four={trainee.level == 2}>
      <div><dt>"Stock on hand"</dt><dd>"{part.stock}"</dd></div>
      if trainee.level == 2 { <div><dt>"Safety stock"</dt><dd>"{part.safety}"</dd></div> }
      <div><dt>"Delivery delay"</dt><dd>{part.lead.with_noun("week", "weeks")}</dd></div>
      if trainee.level == 1 {
        <div><dt>"Batch size"</dt><dd>"{part.batch}"</dd></div>
      } else {
        <div><dt>"Ordering rule"</dt><dd>{wording.rule_name(part.rule, "{part.batch}")}</dd></div>
      }
    </dl>
  </header>
}

view Tally(sheet: Sheet) {
  <ul class="tally" aria-label="Marks">
    for mark in [Mark.right, :carried, :back_on_track, :not_marked] {
      if sheet.count(mark) > 0 {
        <li data-mark={mark}>"{sheet.count(mark)} {wording.mark_name(mark)}"</li>
      }
    }
    if sheet.count(:mistake) > 0 {
      <li data-mark="mistake">{sheet.count(:mistake).with_noun("mistake", "mistakes")}</li>
    }
  </ul>
}
