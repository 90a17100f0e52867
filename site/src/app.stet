// The page's frame, and the tabs that lead down through a product.
import icons { Icon }
import widgets/dialog
import widgets/tabs
import ./attempt { Finished }
import ./diagram { Diagram }
import ./help { Help }
import ./loss_notice { LossNotice }
import ./part_page { PartPage, first_cell }
import ./results { Results }
import ./skills { Skills }
import ./trainee
import ./training { Training }
import ./what_if { WhatIf }
import ./worksheet { cell_id }

// No button, on any screen, can forget her work without asking first.
claim before trainee.start_over() { dialog.confirm returned true }

// Nor can one check a sheet of only blanks and zeros without her yes.
claim before trainee.hand_in(seen) { not seen.has_empty_sheet() or dialog.confirm returned true }
claim never uses Training.hand_in except [trainee.hand_in]

view Page() {
  var shows_help = false
  var setbacks = 0

  <div class="page">
    <header class="masthead">
      <hgroup>
        <h1>"When to Order the Parts"</h1>
        <p>"Follow demand down through a product, and work out what to order in which week."</p>
      </hgroup>
      <p class="level">"Level {trainee.level}"</p>
      <button class="outlined" on.click={@shows_help = true}>
        <Icon name={icons.book_open}/>"How it works"
      </button>
    </header>
    <LossNotice/>
    // Two products can have the same number, if her saved work was cleared in between.
    <Desk key={(trainee.current.number, trainee.parts, @setbacks)} on.setback={@setbacks += 1}/>
    if @shows_help { <Help on.close={@shows_help = false}/> }
    <dialog.ConfirmDialog/>
  </div>
}

// There's a tab for each part, by its position, and then one for the results. `on.setback` asks for
// a new desk when checked sheets are lost, as when the site's data is cleared, since what this one
// remembers is about work that has gone.
view Desk(on.setback) {
  live results_tab: Int = trainee.parts.size
  live furthest: Int = trainee.attempt.open_part() else @results_tab
  live all_tabs = List.filled_by(@results_tab + 1, at => Int(at))
  var shown = @furthest
  var reached = @furthest

  // It's kept here so that it outlasts a look at a sheet, and goes with the product.
  var what_if = WhatIf(trainee.attempt.problem)

  task notice_setback {
    restart on @furthest

    if @furthest < @reached { on.setback() }
    @reached = @furthest
  }

  fn go_on() {
    @shown += 1
    Window.focus(if @shown == @results_tab { "headline" } else { cell_id(first_cell(@shown)) })
  }

  <main class="desk">
    <Product current={@shown}/>
    <section class="work paper">
      <tabs.Tabs
        id="parts"
        aria-label="Parts"
        items={@all_tabs}
        selected={@shown}
        disabled={@all_tabs.filter(at => at > @furthest)}
        on.select={@shown = value}
      >
        view label(at) {
          kind = trainee.parts.get(at)?.kind
          <Icon name={kind?.icon else icons.flag}/>
          {kind?.label else "Results"}
        }
      </tabs.Tabs>
      <tabs.Panel id="parts">
        if trainee.sheets.get(@shown) is some(sheet) {
          <PartPage key={@shown} at={@shown} sheet={sheet} on.next={go_on()}/>
        } else if Finished.of(trainee.attempt) is some(finished) {
          <Results finished={finished} what_if={edit @what_if}/>
        }
      </tabs.Panel>
    </section>
    <Skills class="skills"/>
  </main>
}

view Product(current: Size?) {
  <section class="product paper">
    <h2>"What goes into a {trainee.parts[0].kind.noun()}"</h2>
    if trainee.current.stress is some(stress) {
      <p class="stress">
        "Built to stress " <b>{stress.step.label}</b> ", and catch this slip: {stress.slip.title}."
      </p>
    }
    <Diagram parts={trainee.parts} current={current}/>
  </section>
}
