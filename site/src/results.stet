// The page that ends a product: how her plan went, why the system's is as it is, and what's next.
import fields
import icons { Icon }
import extra/data_table
import ./attempt { Finished, orders_of }
import ./diagnosis
import ./grid { Row, Step }
import ./mastering { mastery }
import ./outcome
import ./part_page
import ./sheet { Sheet }
import ./timeline { Timeline }
import ./trainee
import ./what_if { WhatIf }
import ./wording

data Summary { part: Text, mistakes: Int, carried: Int, slips: Text, outcome: Text }
Summary is fields.Fields

fn summarize(sheet: Sheet, orders: [Row]) -> Summary {
  kind = sheet.part.kind
  titles = diagnosis.findings(sheet, orders).filter_map(it => it.slip.map(slip => Text(slip.title)))
  Summary {
    part: kind.label,
    mistakes: sheet.count(:mistake),
    carried: sheet.count(:carried),
    slips: if titles.is_empty() { "–" } else { Set.of(titles).keys().join(", ") },
    outcome: match outcome.outcome_of(sheet) {
      :as_planned => "Just what the system orders"
      :runs_out(week, missing) => "{kind.amount(missing)} short in week {week + 1}"
      :dips(week, missing) => "{missing.with_commas()} below safety stock in week {week + 1}"
      :gets_by => "Never short, though it isn't what the system orders"
    },
  }
}

pub view Results(finished: Finished, edit what_if: WhatIf) {
  live sheets = finished.sheets()
  live mistakes = @sheets.sum(sheet => sheet.count(:mistake))
  live carried = @sheets.sum(sheet => sheet.count(:carried))
  live can_go_on = trainee.current.progress.can_go_on()
  live columns = [
    data_table.column("part", "Part", sortable: false),
    data_table.column("mistakes", "Mistakes", sortable: false),
    data_table.column("carried", "Carried", sortable: false),
    data_table.column("slips", "Slips", sortable: false, cell_class: "wrap"),
    data_table.column("outcome", "If your orders were placed", sortable: false, cell_class: "wrap"),
  ]
  live summaries = @sheets.map(sheet => summarize(sheet, orders_of(@sheets)))
  live table = data_table.table(@summaries, row => row.part, @columns)

  <header class="headline">
    <hgroup>
      <h2 id="headline" tabindex="-1">
        if @mistakes == 0 { "No mistakes" } else { {@mistakes.with_noun("mistake", "mistakes")} }
        if @carried > 0 {
          ", and {@carried.with_noun("figure", "figures")} carried correctly"
        }
      </h2>
      <p>{whats_next()}</p>
      if @can_go_on {
        <p>
          "Level 2 adds safety stock and ordering rules, and puts Shortage, New arrivals and Closing stock back to 0 of {mastery}."
        </p>
      }
    </hgroup>
    <div class="choices">
      <button class="primary" on.click={start_next()}>
        "Next product" <Icon name={icons.arrow_right}/>
      </button>
      if @can_go_on {
        <button class="outlined" on.click={start_level_2()}>
          "Go on to level 2" <Icon name={icons.chevrons_up}/>
        </button>
      }
    </div>
  </header>
  <section>
    <h3>"Why the system orders when it does"</h3>
    <p class="muted">
      "Each arrow runs from an order to its arrival. Pick one to follow it back to the customers."
    </p>
    <Timeline what_if={edit @what_if} sheets={@sheets} level={trainee.level}/>
  </section>
  <section>
    <h3>"Your plan"</h3>
    <data_table.Table table={@table} label="Your plan"/>
  </section>
}

fn start_next() {
  trainee.start_next()
  part_page.focus_open_sheet()
}

fn start_level_2() {
  trainee.start_level_2()
  part_page.focus_open_sheet()
}

fn whats_next() -> Text {
  progress = trainee.current.progress
  weakest = progress.weakest()
    else return "You've mastered every row. The next product has nothing filled in, so that you can put them all together."
  stress = "The next product is built to stress the {weakest.label} row"
  mastered = Step.all.filter(step => progress.has_mastered(step)).map(step => Text(step.label))
  if mastered.is_empty() {
    "{stress}."
  } else {
    "{stress}, with {wording.list_text(mastered)} filled in."
  }
}
