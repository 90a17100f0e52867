// What she has typed on the sheet that she's still working on.
import json { Json }
import ./grid { Cell, Grid, Step, weeks }
import ./method { Answers, Written }
import ./part { Part }

// `helped` has the rows in which she asked to be shown a figure's working.
pub data Draft is Json { texts: Grid<Text> = grid.filled_with<Text>(""), helped: List<Step> = [] }

// A blank counts as 0. Anything but a whole number that fits in a cell is none.
pub fn read_figure(text: Str) -> Written? {
  claim if text.is_blank() { result == 0 }

  if text.is_blank() { return 0 }
  Written.of(try text.trim().replace("−", "-").to_int())
}

// A number that's typed plainly is read as itself, or refused if it's too large.
pub proof fn reads_plain_numbers(number: Int) {
  claim read_figure("{number}") == Written.of(number)
}

// A fraction is never rounded or cut short.
pub proof fn refuses_fractions(whole: Int, fraction: Size) {
  claim read_figure("{whole}.{fraction}") is none
}

pub fn Draft.is_blank(self) -> Bool {
  claim result == every cell: Cell { @texts.at(cell).is_blank() }

  grid.working_order.all(cell => @texts.at(cell).is_blank())
}

pub spec fn Draft.is_readable(self) -> Bool {
  every cell: Cell { read_figure(@texts.at(cell)) is not none }
}

pub fn Draft.first_unreadable(self) -> Cell? {
  claim (result is none) == @is_readable()
  claim if result is some(cell) { read_figure(@texts.at(cell)) is none }

  grid.working_order.first_where(cell => read_figure(@texts.at(cell)) is none)
}

// Whether `answers` has just what she typed in each cell of these rows, and nothing in the others.
// A text that can't be read yet stands as 0.
pub spec fn Draft.spells(self, steps: [Step], answers: Answers) -> Bool {
  every cell: Cell {
    if steps.has(cell.step) {
      answers.at(cell) == some(read_figure(@texts.at(cell)) else 0)
    } else {
      answers.at(cell) is none
    }
  }
}

// Returns her figures in the rows that are hers to fill in.
pub fn Draft.answers(self, steps: [Step]) -> Answers {
  claim @spells(steps, result)

  proof grid.has_every_cell()
  var answers = method.no_answers
  for turn, cell in grid.working_order {
    invariant every other: Cell {
      if steps.has(other.step) and other.turn() < turn {
        answers.at(other) == some(read_figure(@texts.at(other)) else 0)
      } else {
        answers.at(other) is none
      }
    }

    if steps.has(cell.step) { answers.at(cell) = read_figure(@texts.at(cell)) else 0 }
  }

  answers
}

// Whether she has given a cell its figure, or has left it at 0 by going on to a later week.
pub fn Draft.has_reached(self, cell: Cell) -> Bool {
  read_figure(@texts.at(cell)) is not none
    and @texts.row(cell.step)[cell.week..].any(text => not text.is_blank())
}

// Returns which cells have their figure yet. One that the page fills in waits for those of hers
// that it's made from, since it would otherwise give her the answer to them. Nothing gives away
// the use, so the rows below it are there from the start, and change as she types.
pub fn Draft.known(self, part: Part, steps: [Step]) -> Grid<Bool> {
  var known = grid.filled_with(false)
  for cell in grid.working_order {
    known.at(cell) = if steps.has(cell.step) {
      cell.step == :use or @has_reached(cell)
    } else {
      method.sources(part, cell).all(source => known.at(source))
    }
  }

  known
}
