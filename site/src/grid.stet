// The shape of a planning sheet, which has a row for each step of the method and a column for each
// week.
import json { Json }

pub const weeks = 8

// Weeks count from 0 here, and from 1 on the page.
pub type Week = Int where 0 <= it < weeks
pub type Row = [Int; weeks]

// `jargon` is what a planning system calls the row.
pub table Step | label: Str      | jargon: Str {
  use          | "Use"           | "gross requirement"
  shortage     | "Shortage"      | "net requirement"
  arrival      | "New arrivals"  | "planned receipt"
  closing      | "Closing stock" | "projected on hand"
  order        | "Orders"        | "planned release"
}

pub data Cell { step: Step, week: Week }

pub data Grid<T> {
  use: [T; weeks],
  shortage: [T; weeks],
  arrival: [T; weeks],
  closing: [T; weeks],
  order: [T; weeks],
}

pub Grid<T: Json> is Json

pub fn filled_with<T: Copy>(value: T) -> Grid<T> {
  row = [value; weeks]
  Grid { use: row, shortage: row, arrival: row, closing: row, order: row }
}

pub fn Grid.row(self, step: Step) -> edit [T; weeks] {
  match step {
    :use => @use
    :shortage => @shortage
    :arrival => @arrival
    :closing => @closing
    :order => @order
  }
}

pub fn Grid.at(self, cell: Cell) -> edit T { @row(cell.step)[cell.week] }

pub const cell_count = 5 * weeks

// A cell's place in the order of working, in which every figure comes after those that it's made
// from. That's along the use row, then down each week in turn, and then along the orders.
pub type Turn = Int where 0 <= it < cell_count

pub fn Cell.turn(self) -> Turn {
  match @step {
    :use => @week
    :shortage => weeks + 3 * @week
    :arrival => weeks + 3 * @week + 1
    :closing => weeks + 3 * @week + 2
    :order => 4 * weeks + @week
  }
}

pub fn cell_at(turn: Turn) -> Cell {
  claim result.turn() == turn

  if turn < weeks { return Cell { step: :use, week: turn } }
  if turn >= 4 * weeks { return Cell { step: :order, week: turn - 4 * weeks } }
  step = [Step.shortage, :arrival, :closing][(turn - weeks) % 3]
  Cell { step, week: (turn - weeks) / 3 }
}

pub const working_order: List<Cell> = List.filled_by(cell_count, turn => cell_at(turn))

pub proof fn has_every_cell() {
  claim every cell: Cell {
    working_order[cell.turn()] == cell and working_order.has(cell)
  }
}
