// The working behind one figure, set out as a sum from the figures on her own sheet.
import ./grid { Cell, Row, weeks }
import ./method
import ./part { Part }
import ./sheet { Sheet }
import ./wording { figure_text }

// `sign` comes before the amount, and `label` goes under it.
pub data Term { sign: Text, amount: Text, label: Text }

fn term(sign: Str, amount: Int, label: Str) -> Term {
  text = figure_text(amount)
  Term { sign, amount: if amount < 0 and sign is "+" | "−" { "({text})" } else { text }, label }
}

// Returns the terms of a figure's sum. The last is the figure that follows from her earlier ones.
pub fn terms(sheet: Sheet, parts: [Part], orders: [Row], cell: Cell) -> List<Term> {
  (week, figures, due) = (cell.week, sheet.figures, sheet.expected(cell))
  opening = method.opening_stock(sheet.part, figures, week)
  on_order = sheet.part.on_order[week]
  match cell.step {
    :use => use_terms(sheet, parts, orders, cell)
    :shortage => {
      lack = figures.use[week] - opening - on_order
      sum = [
        term("", figures.use[week], "use"),
        term("−", opening, "opening stock"),
        term("−", on_order, "on order"),
      ]
      if lack >= 0 { return sum + [term("=", due, "shortage")] }
      sum + [term("=", lack, "enough"), term("→", due, "shortage")]
    }
    :arrival => [
      term("", figures.shortage[week], "shortage"),
      term("→", due / sheet.part.batch, if due == sheet.part.batch { "batch" } else { "batches" }),
      term("×", sheet.part.batch, "batch size"),
      term("=", due, "new arrivals"),
    ]
    :closing => [
      term("", opening, "opening stock"),
      term("+", on_order, "on order"),
      term("+", figures.arrival[week], "new arrivals"),
      term("−", figures.use[week], "use"),
      term("=", due, "closing stock"),
    ]
    :order => order_terms(sheet, cell)
  }
}

fn use_terms(sheet: Sheet, parts: [Part], orders: [Row], cell: Cell) -> List<Term> {
  due = sheet.expected(cell)
  if sheet.part.goes_into.is_empty() { return [term("", due, "wanted by customers")] }

  var sum = List<Term>()
  for at, link in sheet.part.goes_into {
    sum.push(Term {
      sign: if at == 0 { "" } else { "+" },
      amount: "{figure_text(orders[link.parent][cell.week])} × {link.quantity}",
      label: "for {parts[link.parent].kind.plural()}",
    })
  }

  sum + [term("=", due, "use")]
}

fn order_terms(sheet: Sheet, cell: Cell) -> List<Term> {
  arrives = cell.week + sheet.part.lead
  due = sheet.expected(cell)
  [
    term("", cell.week + 1, "this week"),
    term("+", sheet.part.lead, "delay"),
    term("=", arrives + 1, if arrives < weeks { "week it arrives" } else { "past the plan's end" }),
    term("→", due, if arrives < weeks { "to arrive then" } else { "to order" }),
  ]
}
