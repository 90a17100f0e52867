// The system's orders as arrows across the weeks, with hers beneath where they differ. Picking one
// shows why it's there.
import icons { Icon }
import ./digits { Digits }
import ./grid { Week, weeks }
import ./level { Level }
import ./outcome
import ./problem { Problem }
import ./reasons { Order }
import ./sheet { Sheet }

// A track has two columns for each week, so that an arrow can run from the middle of one week to
// the middle of another. Returns the grid line at a week's middle, or else the track's end.
fn middle_of(week: Int) -> Int { if week < weeks { 2 * week + 2 } else { -1 } }

// An order of hers in the last week gets one more column, so that its arrow can hold its figure.
fn count_columns(sheets: [Sheet]) -> Int {
  if sheets.any(sheet => sheet.figures.order[weeks - 1] != 0) { 2 * weeks + 1 } else { 2 * weeks }
}

pub view Timeline(problem: Problem, sheets: [Sheet], level: Level) {
  // The lowest part's first order has the longest story.
  var picked = reasons.orders_for(problem, problem.items.size - 1).first()
  live chain = if @picked is some(order) { reasons.chain(problem, order) } else { [] }

  <div class="timeline" style.--columns={count_columns(sheets)}>
    <Lane label="Week" class="weeks">
      for week in 0..weeks { <InWeek week={week}>"{week + 1}"</InWeek> }
    </Lane>
    <Lane label="Customers" class="customers">
      for week, wanted in problem.items[0].demand key week {
        is_lit = @chain.any(
          order => order.part == 0 and reasons.weeks_covered(problem, order).any(it => it == week)
        )
        if wanted > 0 {
          <InWeek week={week}><span class="wanted" class.lit={is_lit}>"{wanted}"</span></InWeek>
        }
      }
    </Lane>
    for at, sheet in sheets key at {
      <Lane label={sheet.part.kind.label} class="system">
        for order in reasons.orders_for(problem, at) key order.week {
          <button
            class="plain arrow"
            class.lit={@chain.has(order)}
            aria-pressed={@picked == order}
            aria-label="Why {order_name(problem, order)}?"
            style.grid-column-start={middle_of(order.week)}
            style.grid-column-end={middle_of(reasons.arrival_week(problem, order))}
            on.click={@picked = order}
          >
            <Digits figure={reasons.quantity_of(problem, order)}/>
          </button>
        }
      </Lane>
      if outcome.outcome_of(sheet) != :as_planned { <HerOrders sheet={sheet}/> }
    }
  </div>
  <ol class="reasons" aria-live="polite">
    for order in @chain key (order.part, order.week) {
      <li>
        <Icon name={problem.items[order.part].part.kind.icon}/>
        <p>
          <b>"Why {order_name(problem, order)}?"</b> " {reasons.explain(problem, order, level)}"
        </p>
      </li>
    }
  </ol>
}

fn order_name(problem: Problem, order: Order) -> Text {
  amount = problem.items[order.part].part.kind.amount(reasons.quantity_of(problem, order))
  "order {amount} in week {order.week + 1}"
}

view HerOrders(sheet: Sheet) {
  <Lane label="yours" class="hers">
    if sheet.figures.order.all(quantity => quantity == 0) {
      <span class="no-orders">"no orders"</span>
    }
    for week, quantity in sheet.figures.order key week {
      if quantity != 0 {
        <span
          class="arrow"
          role="img"
          aria-label="You ordered {sheet.part.kind.amount(quantity)} in week {week + 1}"
          style.grid-column-start={middle_of(week)}
          style.grid-column-end={middle_of(week + sheet.part.lead)}
        >
          <Digits figure={quantity}/>
        </span>
      }
    }
    for week, level in outcome.real_stock(sheet) key week {
      if level < 0 {
        <InWeek week={week}><span class="short"><Digits figure={-level}/> " short"</span></InWeek>
      }
    }
  </Lane>
}

view Lane(label: Str, children: view(), ...div) {
  <div class="lane" ...>
    <span class="label">{label}</span>
    <div class="track">children()</div>
  </div>
}

view InWeek(week: Week, children: view()) {
  <span class="in-week" style.grid-column-start={2 * week + 1}>children()</span>
}
