// A trainee's sheet for one part, and how it's marked.
import ./grid { Cell, Row, Step, weeks }
import ./method { Answers, Figures, following, max_figure }
import ./part { Part }
import ./problem { Planned }

// `demand` comes from her own orders for the part's parents, so it may not be the system's.
pub type Sheet {
  pub readonly part: Part,
  pub readonly demand: Row,
  pub readonly answers: Answers,
  pub readonly figures: Figures,
  pub readonly system: Figures,
}
  // The figures that the page fills in follow from hers.
  claim every cell: Cell {
    @figures.at(cell) == (@answers.at(cell) else following(@part, @demand, @figures, cell))
  }

pub fn Sheet.new(planned: Planned, demand: Row, answers: Answers) -> Sheet {
  claim result.part == planned.part and result.system == planned.figures
  claim result.demand == demand and result.answers == answers

  figures = method.complete(planned.part, demand, answers)
  Sheet { part: planned.part, demand, answers, figures, system: planned.figures }
}

pub type Mark =
  // The page filled it in.
  | filled
  // It follows from her earlier figures, and the system has the same.
  | right
  // It follows from her earlier figures, and differs from the system's only because they do.
  | carried
  // It doesn't follow from her earlier figures, but it's the system's, so she's back on track.
  // A 0 may simply be a blank, so it takes a whole row that's the system's, and isn't all zeros.
  | back_on_track
  // What follows from her earlier figures is too large to type, so she couldn't have given it.
  | not_marked
  | mistake

// Returns the figure that follows from her earlier ones.
pub fn Sheet.expected(self, cell: Cell) -> Int {
  claim result == following(@part, @demand, @figures, cell)

  method.derive(@part, @demand, @figures, cell)
}

// Returns how much her figures need to arrive too soon for any order to bring it. The system's plan
// never has any, so it comes from a mistake.
pub fn Sheet.overdue(self) -> Int { @figures.arrival[..@part.lead].sum() }

// Whether her orders for the part's parents would make something overdue, however well she planned
// this sheet.
pub fn Sheet.inherits_overdue(self) -> Bool {
  // That's when they'd run it out, or take it below its safety stock, before an order could come.
  claim result == any week in 0..@part.lead {
    @part.stock + @part.on_order[..week + 1].sum() - @demand[..week + 1].sum() < @part.safety
  }

  method.plan(@part, @demand).arrival[..@part.lead].any(arrival => arrival > 0)
}

// Whether something is overdue because of a figure on this sheet, which she can still put right.
pub fn Sheet.causes_overdue(self) -> Bool {
  // She's never sent to look for a wrong figure on a sheet that has none.
  claim if result {
    any cell: Cell {
      @figures.at(cell) != following(@part, @demand, @figures, cell)
    }
  }

  // Whatever is overdue gets one warning or the other.
  claim if @overdue() > 0 { result or @inherits_overdue() }

  prove if every cell: Cell {
    @figures.at(cell) == following(@part, @demand, @figures, cell)
  } {
    every step: Step {
      every week in 0..3 {
        @figures.at(Cell { step, week }) == following(@part, @demand, @figures, Cell { step, week })
      }
    }
  }

  @overdue() > 0 and not @inherits_overdue()
}

// Whether her figure follows from her earlier ones. An overdue order has no week of its own, so she
// may leave it off, or place it at once as a planning system would.
fn Sheet.follows(self, cell: Cell) -> Bool {
  extra = @figures.at(cell) - @expected(cell)
  extra == 0 or (cell == Cell { step: :order, week: 0 } and extra == @overdue())
}

// Whether a row is the system's in every week. One that's all zeros may just have been left blank.
fn Sheet.has_systems_row(self, step: Step) -> Bool {
  @figures.row(step) == @system.row(step) and @figures.row(step) != [0; weeks]
}

pub fn Sheet.mark(self, cell: Cell) -> Mark {
  spec hers = @figures.at(cell)
  spec due = following(@part, @demand, @figures, cell)
  spec is_rush_order =
    cell.step == :order and cell.week == 0 and hers == due + @figures.arrival[..@part.lead].sum()
  spec is_systems_row = (every week in 0..weeks {
    @figures.row(cell.step)[week] == @system.row(cell.step)[week]
  }) and (any week in 0..weeks { @system.row(cell.step)[week] != 0 })

  spec is_back_on_track = is_systems_row or (hers == @system.at(cell) and hers != 0)

  // A figure that's correctly derived from her earlier ones is never a mistake, however wrong they
  // are. Nor is she blamed for getting back to the system's figure, or for one that she didn't
  // write.
  claim if hers == due or is_rush_order or is_back_on_track { result != :mistake }
  claim (result == :filled) == (@answers.at(cell) is none)

  // Any other figure is a mistake, as long as she could have typed the one that was due.
  claim if hers != due and not is_back_on_track and not is_rush_order and due.abs() <= max_figure {
    result == :mistake
  }

  // She gets the credit for just those of her figures that follow, and a tick if the system agrees.
  claim (result is :right | :carried)
    == (@answers.at(cell) is not none and (hers == due or is_rush_order))
  claim if result == :carried { hers != @system.at(cell) }
  claim (result == :back_on_track) == (is_back_on_track and hers != due and not is_rush_order)
  claim if result == :not_marked { due.abs() > max_figure }
  claim if result is :right | :back_on_track { hers == @system.at(cell) }

  // A closing stock that's ticked, or that the page filled in, balances with her other figures.
  claim if cell.step == :closing and result is :filled | :right | :carried {
    opening = if cell.week == 0 { @part.stock } else { @figures.closing[cell.week - 1] }
    hers
      == opening + @part.on_order[cell.week] + @figures.arrival[cell.week] - @figures.use[cell.week]
  }

  figure = @answers.at(cell) else return :filled
  is_systems = figure == @system.at(cell)
  if @follows(cell) {
    return if is_systems { :right } else { :carried }
  }

  if is_systems and (figure != 0 or @has_systems_row(cell.step)) { return :back_on_track }
  if @expected(cell).abs() > max_figure { :not_marked } else { :mistake }
}

pub fn Sheet.count(self, mark: Mark) -> Size {
  grid.working_order.count(cell => @mark(cell) == mark)
}

pub fn Sheet.mistakes(self) -> List<Cell> {
  claim every cell: Cell { result.has(cell) == (@mark(cell) == :mistake) }

  proof grid.has_every_cell()
  grid.working_order.filter(cell => @mark(cell) == :mistake)
}

pub fn Sheet.marks(self, step: Step) -> List<Mark> {
  List.filled_by(weeks, week => @mark(Cell { step, week }))
}

// A row of zeros may follow from her other figures, but it takes no skill to leave one blank. Nor
// is there anything to plan for a part that isn't used.
pub fn Sheet.takes_skill(self, step: Step) -> Bool {
  @figures.row(step).any(figure => figure != 0) and @figures.use.any(figure => figure != 0)
}

// Whoever plans a part well, by whatever method, has nothing marked against her.
pub proof fn sound_plan_is_credited(sheet: Sheet, cell: Cell) {
  require method.is_sound(sheet.part, sheet.demand, sheet.figures)
  claim sheet.mark(cell) is :filled | :right | :carried
}

// The right answer is never marked against her, whatever she wrote before it.
pub proof fn systems_row_has_no_mistake(sheet: Sheet, step: Step) {
  require sheet.figures.row(step) == sheet.system.row(step)
  require any week in 0..weeks { sheet.system.row(step)[week] != 0 }
  claim every week in 0..weeks {
    sheet.mark(Cell { step, week }) is :filled | :right | :back_on_track
  }
}
