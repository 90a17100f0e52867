// Her way down through one product, a part at a time. A sheet can't be changed once it's handed in,
// so the figures that a later one is marked by are always those that she worked from.
import json { Json }
import ./draft { Draft, read_figure }
import ./grid { Cell, Row, Step, weeks }
import ./method { Answers }
import ./problem { Problem, demand_for }
import ./sheet { Sheet }

// `steps` has the rows that are hers to fill in.
pub type Attempt {
  pub readonly problem: Problem,
  pub readonly steps: List<Step>,
  pub readonly handed_in: List<Answers> = [],
  pub readonly draft: Draft = Draft {},
} where handed_in.size <= problem.items.size and problem.items.size > 0

pub Attempt is Json

// Every sheet has been checked. The results can only be made from one of these.
pub type Finished = Attempt where it.handed_in.size == it.problem.items.size

pub fn Attempt.new(take problem: Problem, steps: [Step]) -> Attempt {
  claim result.problem == problem and result.steps == steps and result.draft == Draft {}

  // The only sheet that's ever skipped is the first, when it has no row for her.
  claim result.handed_in == if steps.all(step => step == :use) { [method.no_answers] } else { [] }

  var attempt = Attempt { problem, steps }

  // If the only row that's hers is the use, she has nothing to do for the finished product.
  if attempt.steps_for(0).is_empty() { attempt.handed_in.push(method.no_answers) }
  attempt
}

// Returns the rows that are hers on one part's sheet. The finished product's use is always given,
// since it's what the customers want.
pub fn Attempt.steps_for(self, at: Size) -> List<Step> {
  claim every step: Step {
    result.has(step) == (@steps.has(step) and (at, step) != (0, :use))
  }

  @steps.filter(step => at > 0 or step != :use)
}

// Returns the position of the part that she's working on, or none once she's done them all.
pub fn Attempt.open_part(self) -> Size? {
  if @handed_in.size < @problem.items.size { @handed_in.size } else { none }
}

// Whether she has begun the product and not yet finished it.
pub fn Attempt.is_under_way(self) -> Bool {
  has_handed_in = @handed_in.any(answers => answers != method.no_answers)
  @open_part() is not none and (has_handed_in or not @draft.is_blank())
}

// Whether every figure that she has to give on the open sheet is blank, or reads as 0.
pub fn Attempt.has_empty_sheet(self) -> Bool {
  claim result
    == (@open_part() is some(open) and every cell: Cell {
      not @steps_for(open).has(cell.step) or read_figure(@draft.texts.at(cell)) == 0
    })

  at = @open_part() else return false
  hers = @steps_for(at)
  grid.working_order.all(cell => not hers.has(cell.step) or read_figure(@draft.texts.at(cell)) == 0)
}

pub fn Attempt.write(edit self, cell: Cell, text: Str) {
  claim @handed_in == old @handed_in
  claim @problem == old @problem and @steps == old @steps and @draft.helped == old @draft.helped

  // The text goes in the cell that she typed it in, if that's hers, and in no other.
  spec is_hers = old @open_part() is some(open) and old @steps_for(open).has(cell.step)
  claim every other: Cell {
    @draft.texts.at(other)
      == if other == cell and is_hers { text } else { old @draft.texts.at(other) }
  }

  at = @open_part() else return
  if @steps_for(at).has(cell.step) { @draft.texts.at(cell) = text }
}

pub fn Attempt.note_help(edit self, step: Step) {
  claim @handed_in == old @handed_in
  claim @problem == old @problem and @steps == old @steps and @draft.texts == old @draft.texts
  claim every other: Step {
    @draft.helped.has(other)
      == (old @draft.helped.has(other) or (other == step and @open_part() is not none))
  }

  if @open_part() is not none and not @draft.helped.has(step) { @draft.helped.push(step) }
}

// Hands in the open sheet. Returns false, and changes nothing, if there's none or it has an entry
// that isn't a whole number.
pub fn Attempt.hand_in(edit self) -> Bool {
  claim if not result { identical(self, old self) }
  claim @handed_in[..old @handed_in.size] == old @handed_in
  claim @problem == old @problem and @steps == old @steps
  claim result == (old @open_part() is not none and old @draft.is_readable())

  // What's handed in is what she typed, and the next sheet starts blank and unaided.
  spec open = old @handed_in.size
  claim if result {
    @handed_in.size == open + 1
      and (old @draft).spells(@steps_for(open), @handed_in[open])
      and @draft == Draft {}
  }

  at = @open_part() else return false
  if @draft.first_unreadable() is not none { return false }
  @handed_in.push(@draft.answers(@steps_for(at)))
  @draft = Draft {}
  true
}

// Returns the sheets that she has handed in, and then the open one as it stands.
pub fn Attempt.sheets(self) -> List<Sheet> {
  claim result.size == min(@handed_in.size + 1, @problem.items.size)
  claim every at, answers in @handed_in { result[at].answers == answers }
  claim if @open_part() is some(at) { @draft.spells(@steps_for(at), result[at].answers) }
  claim goes_down(@problem, result)

  var answers = @handed_in
  if @open_part() is some(at) { answers.push(@draft.answers(@steps_for(at))) }
  follow_down(@problem, answers)
}

// Whether these are sheets for a problem's first parts, each of which is marked by her own orders
// for its parents, and not by the system's.
pub spec fn goes_down(problem: Problem, sheets: [Sheet]) -> Bool {
  every at, sheet in sheets {
    sheet.part == problem.items[at].part
      and sheet.system == problem.items[at].figures
      and every week in 0..weeks {
        sheet.demand[week]
          == sheet.part.sales[week] + sheet.part.goes_into.sum(
            link => link.quantity * sheets[link.parent].figures.order[week]
          )
      }
  }
}

// Makes a sheet of each set of answers, from the finished product down.
fn follow_down(problem: Problem, answers: [Answers]) -> List<Sheet> {
  require answers.size <= problem.items.size
  claim result.size == answers.size
  claim every at, sheet in result { sheet.answers == answers[at] }
  claim goes_down(problem, result)

  var sheets = List<Sheet>()
  for at, written in answers {
    planned = problem.items[at]
    sheets.push(Sheet(planned, demand_for(planned.part, orders_of(sheets)), written))
  }

  sheets
}

pub fn orders_of(sheets: [Sheet]) -> List<Row> {
  claim result.size == sheets.size
  claim every at, sheet in sheets { result[at] == sheet.figures.order }

  sheets.map(sheet => sheet.figures.order)
}
