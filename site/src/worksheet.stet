// The table of one part's figures, which she fills in and then sees marked.
import browser
import extra/data_table/cells
import widgets/shortcuts
import ./coach
import ./digits { Digits }
import ./draft { read_figure }
import ./grid { Cell, Row, Step, weeks }
import ./method
import ./sheet { Sheet }
import ./trainee
import ./wording { cell_name, figure_text }

pub fn cell_id(cell: Cell) -> HtmlName { "cell-{cell.step.name}-{cell.week}" }

// With `shows_sources`, the figures that the selected one is made from stand out. `on.finish` is
// sent when she presses Enter in the last cell that's hers, and `on.ask` when she presses the keys
// for a cell's working.
pub view Worksheet(
  at: Size,
  sheet: Sheet,
  edit selected: Cell,
  shows_sources: Bool,
  on.finish,
  on.ask,
) {
  var listener = shortcuts.Listener()
  live is_open = trainee.attempt.open_part() == at
  live steps = trainee.attempt.steps_for(at)
  live known = trainee.attempt.draft.known(sheet.part, @steps)
  live sources = if shows_sources { method.sources(sheet.part, @selected) } else { [] }

  fn source_week(is_source: Bool) -> Int? {
    if shows_sources and is_source { @selected.week } else { none }
  }

  // What's on order counts in the same weeks as the use does.
  fn on_order_week() -> Int? { @sources.first_where(cell => cell.step == :use)?.week }

  fn press(event: KeyEvent) {
    if @listener.press(event, [coach.ask_command]) is not none { return on.ask() }
    move_by_key(@selected, event)
  }

  fn go_on_from(cell: Cell) {
    next = grid.working_order[cell.turn() + 1..].first_where(it => @steps.has(it.step))
    if next is some(it) { Window.focus(cell_id(it)) } else { on.finish() }
  }

  <table class="worksheet" aria-label="{sheet.part.kind.label} sheet" on.keydown={press(event)}>
    <thead>
      <tr>
        <th scope="col">"Week"</th>
        for week in 0..weeks {
          <th scope="col" class.current={@selected.week == week}>"{week + 1}"</th>
        }
      </tr>
    </thead>
    if at > 0 {
      <tbody class="earlier">
        for earlier in 0..at {
          <GivenRow
            label="{trainee.sheets[earlier].part.kind.label} orders"
            figures={trainee.orders[earlier]}
            source={source_week(
              @selected.step == :use and sheet.part.goes_into.any(link => link.parent == earlier)
            )}
          />
        }
      </tbody>
    }
    <tbody>
      for step in Step.all {
        <tr data-step={step}>
          <th scope="row">{step.label} <small>{row_note(at, step, @steps.has(step))}</small></th>
          for week in 0..weeks {
            cell = Cell { step, week }
            <td
              class.selected={@selected == cell}
              class.source={@sources.has(cell)}
              on.focusin={@selected = cell}
            >
              if @is_open and @steps.has(step) {
                <Entry
                  cell={cell}
                  may_be_negative={sheet.expected(cell) < 0}
                  on.next={go_on_from(cell)}
                />
              } else {
                <Figure
                  sheet={sheet}
                  cell={cell}
                  is_known={not @is_open or @known.at(cell)}
                  is_selected={@selected == cell}
                />
              }
            </td>
          }
        </tr>
        if step == :use {
          <GivenRow
            label="On order"
            note="scheduled receipt"
            source={on_order_week()}
            figures={List.filled_by(weeks, week => Int(sheet.part.on_order[week]))}
          />
        }
      }
    </tbody>
  </table>
}

fn row_note(at: Size, step: Step, is_hers: Bool) -> Str {
  if at == 0 and step == :use { return "customer demand" }
  if is_hers { step.jargon } else { "filled in for you" }
}

// Moves the focus as the arrow keys do in a spreadsheet. Within an entry, Left and Right move the
// caret until it reaches an end.
fn move_by_key(from: Cell, event: KeyEvent) {
  move = cells.move_for(event.key, false, false) else return
  if event.shift or event.alt or event.ctrl or event.meta { return }
  if event.selection is some((start, end)) {
    size = trainee.attempt.draft.texts.at(from).size
    if (move == :back and start > 0) or (move == :forward and end < size) { return }
    if move is :start | :end { return }
  }

  event.prevent_default()
  last = cells.Cell { line: Step.all.size - 1, column: weeks - 1 }
  to = cells.Cell { line: Int(from.step), column: from.week }.after(move, last, Step.all.size)
  Window.focus(cell_id(Cell { step: Step.all[to.line], week: to.column }))
}

view GivenRow(label: Str, note: Str = "", figures: [Int], source: Int?) {
  <tr class="given">
    <th scope="row">
      {label} if note != "" { <small>{note}</small> }
    </th>
    for week, figure in figures key week {
      <td class.zero={figure == 0} class.source={source == week}><Digits figure={figure}/></td>
    }
  </tr>
}

// A phone's number pad has no minus sign, so a cell that may need one gets the whole keyboard.
view Entry(cell: Cell, may_be_negative: Bool, on.next) {
  live text = trainee.attempt.draft.texts.at(cell)

  fn finish(event: KeyEvent) {
    // A key that's held down would fill the sheet with zeros.
    if event.repeat { return }
    if @text.is_blank() { trainee.write(cell, "0") }
    on.next()
  }

  <input
    id={cell_id(cell)}
    style.--length={max(@text.char_count(), 1)}
    aria-label={cell_name(cell)}
    aria-invalid={read_figure(@text) is none}
    inputmode={if may_be_negative { "text" } else { "numeric" }}
    enterkeyhint="next"
    autocomplete="off"
    maxlength="8"
    placeholder={if trainee.attempt.draft.has_reached(cell) { "0" } else { "" }}
    value={@text}
    on.input={trainee.write(cell, value)}
    on.focus={browser.event_of(event.handle)?.target?.as<HTMLInputElement>()?.select()}
    on.keydown.enter.prevent={finish(event)}
  />
}

// A figure that she can't change, with its mark if it's hers. Only the selected one is a tab stop.
view Figure(sheet: Sheet, cell: Cell, is_known: Bool, is_selected: Bool) {
  live mark = sheet.mark(cell)
  live figure = sheet.figures.at(cell)
  live description = if is_known {
    "{figure_text(@figure)}, {wording.mark_name(@mark)}"
  } else {
    "waiting for your figures"
  }

  <button
    type="button"
    id={cell_id(cell)}
    class="plain figure"
    class.zero={@figure == 0 or not is_known}
    data-mark={@mark}
    tabindex={if is_selected { 0 } else { -1 }}
    aria-label="{cell_name(cell)}: {@description}"
    on.click={Window.focus(cell_id(cell))}
  >
    if not is_known {
      "…"
    } else if @mark == :mistake {
      <del><Digits figure={@figure}/></del>
      <ins><Digits figure={sheet.expected(cell)}/></ins>
    } else {
      <Digits figure={@figure}/>
      if @mark is :carried | :back_on_track | :not_marked { <span class="corner"></span> }
    }
  </button>
}
