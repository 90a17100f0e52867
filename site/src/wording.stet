// The page's words for figures, cells and marks.
import ./grid { Cell }
import ./sheet { Mark }

// Returns a figure with a true minus sign.
pub fn figure_text(figure: Int) -> Text {
  if figure < 0 { "−{-figure}" } else { "{figure}" }
}

pub fn cell_name(cell: Cell) -> Text { "{cell.step.label}, week {cell.week + 1}" }

pub table mark_name(mark: Mark) -> Str {
  :filled    => "filled in"
  :right     => "right"
  :carried   => "carried"
  :recovered => "back on track"
  :excused   => "not marked"
  :mistake   => "mistake"
}
