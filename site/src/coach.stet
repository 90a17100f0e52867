// What the page says under a sheet: the method or the verdict for one cell, and the slips she made.
import icons { Icon }
import widgets/shortcuts
import ./diagnosis
import ./grid { Cell }
import ./method
import ./sheet { Sheet }
import ./trainee
import ./wording { cell_name, figure_text }
import ./working

// Tab can't reach the button from a cell without picking each later one, so it has keys of its own.
pub const ask_command = shortcuts.Command { id: 0, label: "Show the working", keys: "mod+/" }

// Gives the method for a cell on the open sheet. `on.ask` asks for its working, which `can_ask`
// says is there to be shown.
pub view Prompt(sheet: Sheet, cell: Cell, shows_working: Bool, can_ask: Bool, on.ask) {
  <section class="coach" aria-label="Coach">
    <h3>{cell_name(cell)}</h3>
    <p>
      {
        if can_ask {
          method_for_cell(sheet, cell)
        } else {
          wording.method_for_part(cell.step, sheet.part, trainee.level)
        }
      }
    </p>
    if shows_working {
      <Working sheet={sheet} cell={cell}/>
    } else if can_ask {
      <div class="row">
        <button class="small outlined" on.click={on.ask()}>
          <Icon name={icons.lightbulb}/>{ask_command.label}
        </button>
        <small class="muted"><shortcuts.KeyCaps keys={ask_command.keys}/></small>
        <small class="muted">"This row then won't count toward mastery on this part."</small>
      </div>
    } else {
      <small class="muted">
        "This figure is made from earlier ones that you haven't filled in yet."
      </small>
    }
  </section>
}

// Returns the method for a cell's row, with anything that's special about this cell.
fn method_for_cell(sheet: Sheet, cell: Cell) -> Text {
  if cell.step == :use and sheet.part.goes_into.is_empty() {
    return "This is what customers want. Every order in the plan starts here."
  }

  text = wording.method_for_part(cell.step, sheet.part, trainee.level)
  opening = method.opening_stock(sheet.part, sheet.figures, cell.week)
  if cell.step is :shortage | :closing and opening < 0 {
    return "{text} This week opens below zero, and what's owed still has to be made up."
  }

  text
}

// Says why a cell on a checked sheet got its mark.
pub view Verdict(sheet: Sheet, cell: Cell) {
  live mark = sheet.mark(cell)
  live slip = diagnosis.diagnose(sheet, trainee.orders, cell)

  <section class="coach" aria-label="Coach" aria-live="polite" data-mark={@mark}>
    <h3>"{cell_name(cell)}: " <span>{@slip?.title else wording.mark_name(@mark)}</span></h3>
    <p>
      if @slip is some(it) {
        {wording.advice_for(it, sheet.part)}
      } else {
        {verdict_text(sheet, cell)}
      }
    </p>
    <Working sheet={sheet} cell={cell}/>
  </section>
}

fn verdict_text(sheet: Sheet, cell: Cell) -> Text {
  hers = figure_text(sheet.figures.at(cell))
  due = figure_text(sheet.expected(cell))
  systems = figure_text(sheet.system.at(cell))
  match sheet.mark(cell) {
    :filled => method_for_cell(sheet, cell)
    :right | :carried if hers != due => "You added what's overdue to this order, as a planning system would. It isn't another mistake."
    :right => "It follows from your earlier figures, and it's what the system has."
    :carried => "The system has {systems}, but {hers} follows correctly from your earlier figures. It isn't another mistake."
    :back_on_track if sheet.figures.at(cell) == 0 => "Your earlier figures lead to {due}, but 0 is what the system has, and so is the rest of your row. It isn't another mistake."
    :back_on_track => "Your earlier figures lead to {due}, but {hers} is what the system has. It isn't another mistake."
    :not_marked =>
      "Your earlier figures lead to {due}, which is too large to type. It isn't another mistake."
    :mistake => "You wrote {hers}, but the figures before it give {due}."
  }
}

view Working(sheet: Sheet, cell: Cell) {
  <p class="working">
    for at, term in working.terms(sheet, trainee.parts, trainee.orders, cell, trainee.level)
        key at {
      if term.sign != "" { <span class="sign">" {term.sign} "</span> }
      <span class="term"><b>{term.amount}</b> " " <small>{term.label}</small></span>
    }
  </p>
}

// Lists her mistakes on a checked sheet by their cause. `on.pick` sends the first cell of one.
pub view Findings(sheet: Sheet, on.pick: Cell) {
  live findings = diagnosis.findings(sheet, trainee.orders)

  if not @findings.is_empty() {
    <ul class="findings" aria-label="What went wrong">
      for at, finding in @findings key at {
        <li>
          <button class="plain" on.click={on.pick(finding.cells[0])}>
            <b>{finding.slip?.title else "Doesn't follow"}</b>
            " "
            <small>
              "{finding.step.label}, {wording.weeks_text(finding.cells.map(cell => Int(cell.week)))}"
            </small>
          </button>
        </li>
      }
    </ul>
  }
}

// Warns her when her figures call for an order before the first week, so that she doesn't hunt for
// a place to put it. `has_reached` says whether she has got as far as those arrivals.
pub view Overdue(sheet: Sheet, has_reached: Bool) {
  if sheet.inherits_overdue() {
    plural = sheet.part.kind.plural()
    effect = if sheet.part.safety > 0 {
      "take the {plural} below their safety stock"
    } else {
      "use up the {plural}"
    }
    <p class="alert">
      "Your orders on an earlier sheet {effect} sooner than any order could bring more. "
      "That isn't another mistake, so plan the arrivals as usual. "
      "What would have to be ordered before week 1 can be added to week 1's order, or left off."
    </p>
  } else if has_reached and sheet.causes_overdue() {
    <p class="alert warning">
      "Your figures have {sheet.part.kind.amount(sheet.overdue())} arriving sooner than any order could bring them. "
      "No product here needs an order before week 1, so one of your figures on this sheet is wrong."
    </p>
  }
}
