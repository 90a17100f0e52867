// The system's orders as arrows across the weeks, with hers beneath where they differ. Picking one
// shows why it's there, and she can change what the customers want to see them move.
import browser
import icons { Icon }
import ./digits { Digits }
import ./grid { Week, weeks }
import ./level { Level }
import ./outcome
import ./problem { Problem }
import ./reasons { Order }
import ./sheet { Sheet }
import ./what_if { BadDemand, WhatIf, most_wanted }

// A track has two columns for each week, so that an arrow can run from the middle of one week to
// the middle of another. Returns the grid line at a week's middle, or else the track's end.
fn middle_of(week: Int) -> Int {
  if week < weeks { 2 * week + 2 } else { -1 }
}

// An order of hers in the last week gets one more column, so that its arrow can hold its figure.
fn count_columns(sheets: [Sheet]) -> Int {
  if sheets.any(sheet => sheet.figures.order[weeks - 1] != 0) { 2 * weeks + 1 } else { 2 * weeks }
}

pub view Timeline(edit what_if: WhatIf, sheets: [Sheet], level: Level) {
  // Why her last figure wasn't taken.
  var complaint: Text? = none
  live plan = @what_if.tried
  live chain = if @what_if.picked is some(order) { reasons.chain(@plan, order) } else { [] }

  fn try_figure(week: Week, text: Str) {
    @what_if.set(week, text) catch bad_demand {
      @complaint =
        "{complaint_text(bad_demand, text)}, so week {week + 1} stays at {@what_if.wanted(week)}."
    }
  }

  fn put_back() {
    @what_if.put_back()
    @complaint = none
  }

  // This keeps the focus when its button goes.
  <div class="invitation" tabindex="-1">
    <p class="muted">"Change what the customers want in any week, and see which orders move."</p>
    if @what_if.is_changed() {
      <button class="outlined small" on.click={put_back()}>
        <Icon name={icons.undo_2}/>"Put it back"
      </button>
    }
  </div>
  <div class="timeline" style.--columns={count_columns(sheets)} on.mount={leave_figures_on_click()}>
    <Lane label="Week" class="weeks">
      for week in 0..weeks { <InWeek week={week}>"{week + 1}"</InWeek> }
    </Lane>
    <Lane label="Customers" class="customers" on.input={@complaint = none}>
      for week in 0..weeks {
        <Wanted
          week={week}
          figure={@what_if.wanted(week)}
          own={@what_if.first_wanted(week)}
          is_lit={@chain.any(
            order => order.part == 0 and reasons.weeks_covered(@plan, order).any(it => it == week)
          )}
          on.enter={try_figure(week, value)}
        />
      }
    </Lane>
    if @complaint is some(complaint) { <p class="complaint danger" role="alert">{complaint}</p> }
    for at, item in @plan.items key at {
      <Lane label={item.part.kind.label} class="system">
        for order in reasons.orders_for(@plan, at) key order.week {
          <button
            class="plain arrow"
            class.lit={@chain.has(order)}
            aria-pressed={@what_if.picked == order}
            aria-label="Why {order_name(@plan, order)}?"
            style.grid-column-start={middle_of(order.week)}
            style.grid-column-end={middle_of(reasons.arrival_week(@plan, order))}
            on.click={@what_if.pick(order)}
          >
            <Digits figure={reasons.quantity_of(@plan, order)}/>
          </button>
        }
      </Lane>
      if not @what_if.is_changed()
          and sheets.get(at) is some(sheet)
          and outcome.outcome_of(sheet) != :as_planned {
        <HerOrders sheet={sheet}/>
      }
    }
  </div>
  <div aria-live="polite">
    if @what_if.is_changed() { <Changes what_if={@what_if}/> }
  </div>
  if not @chain.is_empty() {
    <ol class="reasons" aria-live="polite">
      for order in @chain key (order.part, order.week) {
        <li>
          <Icon name={@plan.items[order.part].part.kind.icon}/>
          <p>
            <b>"Why {order_name(@plan, order)}?"</b> " {reasons.explain(@plan, order, level)}"
          </p>
        </li>
      }
    </ol>
  }
}

// A press on a button would take the focus from a customers' figure, and entering that can move the
// button away before she lets go. So the focus stays until the click, and moves just ahead of the
// button's own handler, which then sees the new plan.
fn leave_figures_on_click() {
  document.on_mousedown(press => {
    if button_leaving_figure(press) is not none { press.prevent_default() }
  })

  document.on_click(
    click => button_leaving_figure(click)?.focus(focus_visible: false, prevent_scroll: true),
    capture: true,
  )
}

fn button_leaving_figure(press: browser.MouseEvent) -> HTMLButtonElement? {
  if document.query_selector(".wanted:focus") is none { return none }
  press.target?.as<Element>()?.closest("button")
}

fn complaint_text(bad_demand: BadDemand, text: Str) -> Text {
  match bad_demand {
    :unusable => "“{text.trim()}” isn't a whole number from 0 to {most_wanted}"
    :too_soon(kind) => "With {if text.is_blank() { "0" } else { text.trim() }} there, {kind.plural()} would have to be ordered before week 1"
  }
}

// What the customers want in one week, and the product's `own` figure if that's different. Once
// `on.enter` has had her text, the field goes back to `figure`, so it never keeps one that's
// refused.
view Wanted(week: Week, figure: Int, own: Int, is_lit: Bool, on.enter: Text) {
  <InWeek week={week}>
    <input
      class="wanted"
      class.lit={is_lit}
      class.zero={figure == 0}
      class.changed={figure != own}
      aria-label="Customers, week {week + 1}"
      aria-description={if figure != own { some("Changed from {own}") } else { none }}
      inputmode="numeric"
      autocomplete="off"
      value="{figure}"
      on.focus={browser.event_of(event.handle)?.target?.as<HTMLInputElement>()?.select()}
      on.change={on.enter(value)}
    />
    if figure != own { <small class="was"><span>"was "</span><s>"{own}"</s></small> }
  </InWeek>
}

view Changes(what_if: WhatIf) {
  live changes = what_if.changes()

  if @changes.is_empty() {
    <p class="changes">"No order changes."</p>
  } else {
    <ul class="changes" aria-label="Orders that change">
      for change in @changes key (change.order.part, change.order.week) {
        kind = what_if.own.items[change.order.part].part.kind
        <li>"{kind.label}, week {change.order.week + 1}: {change.from} becomes {change.to}"</li>
      }
    </ul>
  }
}

fn order_name(problem: Problem, order: Order) -> Text {
  amount = problem.items[order.part].part.kind.amount(reasons.quantity_of(problem, order))
  "order {amount} in week {order.week + 1}"
}

view HerOrders(sheet: Sheet) {
  <Lane label="yours" class="hers">
    if sheet.figures.order.all(quantity => quantity == 0) {
      <span class="no-orders">"no orders"</span>
    }
    for week, quantity in sheet.figures.order key week {
      if quantity != 0 {
        <span
          class="arrow"
          role="img"
          aria-label="You ordered {sheet.part.kind.amount(quantity)} in week {week + 1}"
          style.grid-column-start={middle_of(week)}
          style.grid-column-end={middle_of(week + sheet.part.lead)}
        >
          <Digits figure={quantity}/>
        </span>
      }
    }
    for week, stock in outcome.real_stock(sheet) key week {
      if stock < 0 {
        <InWeek week={week}><span class="short"><Digits figure={-stock}/> " short"</span></InWeek>
      }
    }
  </Lane>
}

view Lane(label: Str, children: view(), ...div) {
  <div class="lane" ...>
    <span class="label">{label}</span>
    <div class="track">children()</div>
  </div>
}

view InWeek(week: Week, children: view()) {
  <span class="in-week" style.grid-column-start={2 * week + 1}>children()</span>
}
