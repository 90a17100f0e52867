// The usual ways to go wrong, and where each can be met.
import ./grid { Step }
import ./level { Level }
import ./part { Rule }

// `level` is the first at which a slip can be made.
pub table Slip     | level: Level | title: Str {
  counted_once     | 1            | "Shared part counted once"
  quantity_ignored | 1            | "Quantity ignored"
  forgot_stock     | 1            | "Forgotten stock"
  forgot_delivery  | 1            | "Forgotten delivery"
  stock_reused     | 1            | "Stock used twice"
  batch_ignored    | 1            | "Batch size ignored"
  too_few_batches  | 1            | "Too few batches"
  use_not_taken    | 1            | "Use not taken off"
  shifted_later    | 1            | "Order shifted the wrong way"
  not_shifted      | 1            | "Order not shifted"
  wrong_lead       | 1            | "Order shifted by the wrong delay"
  forgot_safety    | 2            | "Safety stock forgotten"
  minimum_ignored  | 2            | "Minimum ignored"
  minimum_as_batch | 2            | "Minimum taken for a batch"
  next_week_missed | 2            | "Next week not covered"
  safety_taken_off | 2            | "Safety stock taken off"
}

// Some slips can be made in several ways, and a part that would show one may hide another.
pub table Way          | slip: Slip {
  one_parent           | :counted_once
  all_but_one_parent   | :counted_once
  largest_parent       | :counted_once
  quantity_ignored     | :quantity_ignored
  no_stock             | :forgot_stock
  no_stock_or_delivery | :forgot_stock
  no_delivery          | :forgot_delivery
  stock_reused         | :stock_reused
  batch_ignored        | :batch_ignored
  one_batch            | :too_few_batches
  rounded_down         | :too_few_batches
  use_not_taken        | :use_not_taken
  shifted_later        | :shifted_later
  not_shifted          | :not_shifted
  a_week_early         | :wrong_lead
  a_week_late          | :wrong_lead
  always_one_week      | :wrong_lead
  always_two_weeks     | :wrong_lead
  no_safety            | :forgot_safety
  minimum_ignored      | :minimum_ignored
  minimum_as_batch     | :minimum_as_batch
  next_week_missed     | :next_week_missed
  safety_taken_off     | :safety_taken_off
}

// The slips that can be made in a row, with the commonest first.
pub fn slips_in(step: Step) -> List<Slip> {
  match step {
    :use => [:counted_once, :quantity_ignored]
    :shortage => [:forgot_stock, :forgot_delivery, :stock_reused, :forgot_safety]
    :arrival => [
      :batch_ignored, :too_few_batches, :minimum_ignored, :minimum_as_batch, :next_week_missed,
    ]
    :closing => [:forgot_stock, :forgot_delivery, :stock_reused, :use_not_taken, :safety_taken_off]
    :order => [:shifted_later, :not_shifted, :wrong_lead]
  }
}

// Returns the ordering rule that a slip is about, if it's about one.
pub table rule_behind(slip: Slip) -> Rule? {
  :batch_ignored or :too_few_batches    => :batches
  :minimum_ignored or :minimum_as_batch => :at_least
  :next_week_missed                     => :two_weeks
  else                                  => none
}
