// The working behind one figure, set out as a sum from the figures on her own sheet.
import ./grid { Cell, Row, weeks }
import ./level { Level }
import ./method
import ./part { Part }
import ./sheet { Sheet }
import ./wording { figure_text }

// `sign` comes before the amount, and `label` goes under it.
pub data Term { sign: Text, amount: Text, label: Text }

fn term(sign: Str, amount: Int, label: Str) -> Term {
  text = figure_text(amount)
  Term { sign, amount: if amount < 0 and sign is "+" | "−" { "({text})" } else { text }, label }
}

// Returns the terms of a figure's sum. The last is the figure that follows from her earlier ones.
pub fn terms(sheet: Sheet, parts: [Part], orders: [Row], cell: Cell, level: Level) -> List<Term> {
  (week, figures, due) = (cell.week, sheet.figures, sheet.expected(cell))
  opening = method.opening_stock(sheet.part, figures, week)
  on_order = sheet.part.on_order[week]
  match cell.step {
    :use => use_terms(sheet, parts, orders, cell)
    :shortage => {
      lack = figures.use[week] + sheet.part.safety - opening - on_order
      var sum: List<Term> = [term("", figures.use[week], "use")]
      if level == 2 { sum.push(term("+", sheet.part.safety, "safety stock")) }
      sum += [term("−", opening, "opening stock"), term("−", on_order, "on order")]
      if lack >= 0 { return sum + [term("=", due, "shortage")] }
      sum + [term("=", lack, "enough"), term("→", due, "shortage")]
    }
    :arrival => [term("", figures.shortage[week], "shortage")] + rule_terms(sheet, cell)
    :closing => [
      term("", opening, "opening stock"),
      term("+", on_order, "on order"),
      term("+", figures.arrival[week], "new arrivals"),
      term("−", figures.use[week], "use"),
      term("=", due, "closing stock"),
    ]
    :order => order_terms(sheet, cell)
  }
}

fn use_terms(sheet: Sheet, parts: [Part], orders: [Row], cell: Cell) -> List<Term> {
  due = sheet.expected(cell)
  if sheet.part.goes_into.is_empty() { return [term("", due, "wanted by customers")] }

  var sum = List<Term>()
  for at, link in sheet.part.goes_into {
    sum.push(Term {
      sign: if at == 0 { "" } else { "+" },
      amount: "{figure_text(orders[link.parent][cell.week])} × {link.quantity}",
      label: "for {parts[link.parent].kind.plural()}",
    })
  }

  sum + [term("=", due, "use")]
}

// Returns the terms that take a week's shortage to its new arrivals.
fn rule_terms(sheet: Sheet, cell: Cell) -> List<Term> {
  (part, next, due) = (sheet.part, cell.week + 1, sheet.expected(cell))
  total = term("=", due, "new arrivals")
  match part.rule {
    :batches => [
      term("→", due / part.batch, if due == part.batch { "batch" } else { "batches" }),
      term("×", part.batch, "batch size"),
      total,
    ]
    _ if sheet.figures.shortage[cell.week] <= 0 => [term("→", due, "new arrivals")]
    :at_least => [term("or", part.batch, "minimum"), term("→", due, "the larger")]
    :two_weeks if next == weeks => [term("+", 0, "no next week"), total]
    :two_weeks if sheet.figures.use[next] < part.on_order[next] => [
      term("+", 0, "next week is covered"),
      total,
    ]
    :two_weeks => [
      term("+", sheet.figures.use[next], "next week's use"),
      term("−", part.on_order[next], "on order next week"),
      total,
    ]
  }
}

fn order_terms(sheet: Sheet, cell: Cell) -> List<Term> {
  arrives = cell.week + sheet.part.lead
  due = sheet.expected(cell)
  [
    term("", cell.week + 1, "this week"),
    term("+", sheet.part.lead, "delay"),
    term("=", arrives + 1, if arrives < weeks { "week it arrives" } else { "past the plan's end" }),
    term("→", due, if arrives < weeks { "to arrive then" } else { "to order" }),
  ]
}
