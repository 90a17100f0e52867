// What she has typed on the sheet that she's still working on.
import json { Json }
import ./grid { Cell, Grid, Step, weeks }
import ./method { Answers, Written }
import ./part { Part }

// `helped` has the rows in which she asked to be shown a figure's working.
pub data Draft is Json { texts: Grid<Text> = grid.filled_with<Text>(""), helped: List<Step> = [] }

// A blank counts as 0. Anything but a whole number that fits in a cell is none.
pub fn read_figure(text: Str) -> Written? {
  if text.is_blank() { return 0 }
  Written.of(try text.trim().replace("−", "-").to_int())
}

pub fn Draft.is_blank(self) -> Bool { grid.working_order.all(cell => @texts.at(cell).is_blank()) }

pub fn Draft.first_unreadable(self) -> Cell? {
  grid.working_order.first_where(cell => read_figure(@texts.at(cell)) is none)
}

// Returns her figures in the rows that are hers to fill in. One that can't be read yet stands as 0.
pub fn Draft.answers(self, steps: [Step]) -> Answers {
  var answers = method.no_answers
  for cell in grid.working_order {
    if steps.has(cell.step) { answers.at(cell) = read_figure(@texts.at(cell)) else 0 }
  }

  answers
}

// Whether she has given a cell its figure, or has left it at 0 by going on to a later week.
pub fn Draft.has_reached(self, cell: Cell) -> Bool {
  read_figure(@texts.at(cell)) is not none
    and @texts.row(cell.step)[cell.week..].any(text => not text.is_blank())
}

// Returns which cells have their figure yet. One that the page fills in waits for those of hers
// that it's made from, since it would otherwise give her the answer to them. Nothing gives away
// the use, so the rows below it are there from the start, and change as she types.
pub fn Draft.known(self, part: Part, steps: [Step]) -> Grid<Bool> {
  var known = grid.filled_with(false)
  for cell in grid.working_order {
    known.at(cell) = if steps.has(cell.step) {
      cell.step == :use or @has_reached(cell)
    } else {
      method.sources(part, cell).all(source => known.at(source))
    }
  }

  known
}
