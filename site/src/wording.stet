// The page's words for figures, marks, ordering rules, methods and slips.
import ./grid { Cell, Step }
import ./level { Level }
import ./part { Part, Rule }
import ./sheet { Mark }
import ./slips { Slip }

// Returns a figure with a true minus sign.
pub fn figure_text(figure: Int) -> Text {
  if figure < 0 { "−{-figure}" } else { "{figure}" }
}

pub fn cell_name(cell: Cell) -> Text { "{cell.step.label}, week {cell.week + 1}" }

pub table mark_name(mark: Mark) -> Str {
  :filled        => "filled in"
  :right         => "right"
  :carried       => "carried"
  :back_on_track => "back on track"
  :not_marked    => "not marked"
  :mistake       => "mistake"
}

pub fn rule_name(rule: Rule, amount: Str) -> Text {
  match rule {
    :batches => "Batches of {amount}"
    :at_least => "At least {amount}"
    :two_weeks => "Two weeks' cover"
  }
}

pub fn rule_meaning(rule: Rule, amount: Str) -> Text {
  match rule {
    :batches => "Round the shortage up to a multiple of {amount}."
    :at_least => "Bring the shortage or {amount}, whichever is larger."
    :two_weeks => "Bring the shortage, plus whatever next week's use exceeds next week's On order by. Week 8 has no next week."
  }
}

// The method for each row, which she may read without its counting as help.
pub table method_for_row(step: Step, level: Level) -> Str {
  :use      | _ => "Making something uses up its parts in the week that it's ordered. Take the orders for everything that this part goes into, times the number that each takes."
  :shortage | 1 => "By how much does this week's use exceed what you'll have? You'll have the opening stock, and whatever is on order for this week. If that's enough, it's 0. Week 1 opens with the stock on hand, and each later week with the last one's closing stock."
  :shortage | _ => "By how much does this week's use, plus the safety stock, exceed what you'll have? You'll have the opening stock, and whatever is on order for this week. If that's enough, it's 0. Week 1 opens with the stock on hand, and each later week with the last one's closing stock."
  :arrival  | 1 => "How many have to arrive to cover this week's shortage? They come only in whole batches, so round up."
  :arrival  | _ => "Nothing arrives unless this week's shortage is above 0. If it is, the part's ordering rule says how many."
  :closing  | 1 => "What's left at the end of the week? Take the opening stock, add what's on order and the new arrivals, and take off the use."
  :closing  | _ => "What's left at the end of the week? Take the opening stock, add what's on order and the new arrivals, and take off the use. The safety stock is still on the shelf, so don't take that off."
  :order    | _ => "New arrivals have to be ordered ahead, by the delivery delay. What must you order this week, so that it arrives just when it's needed?"
}

// Returns the method for a row of one part's sheet, which includes its ordering rule at level 2.
pub fn method_for_part(step: Step, part: Part, level: Level) -> Text {
  if step != :arrival or level == 1 { return method_for_row(step, level) }
  amount = "{part.batch}"
  "{method_for_row(step, level)} Here it's “{rule_name(part.rule, amount)}”. {rule_meaning(part.rule, amount)}"
}

// Says what she did, and what to do instead.
pub fn advice_for(slip: Slip, part: Part) -> Text {
  (plural, delay) = (part.kind.plural(), part.lead.with_noun("week", "weeks"))
  match slip {
    :counted_once => "{part.kind.label}s go into {part.goes_into.size} things, and you didn't count them all. Add up what each one takes."
    :quantity_ignored =>
      "You copied the orders as they stand. Multiply each by the number of {plural} that it takes."
    :forgot_stock => "You left out the {plural} that were on the shelf when the week began."
    :forgot_delivery => "You left out the delivery that was already on order for this week."
    :stock_reused => "You went back to the first week's stock of {part.stock}. Each week opens with what the last one left."
    :batch_ignored =>
      "You asked for just the shortage, but {plural} come only in batches of {part.batch}."
    :too_few_batches => "That many batches leaves you short. Round up, to as many as it takes."
    :use_not_taken => "You didn't take off the {plural} that this week uses."
    :shifted_later =>
      "You ordered {delay} after they're needed. The delay means ordering {delay} before."
    :not_shifted => "You ordered in the week that they're needed, so they'd come {delay} late."
    :wrong_lead => "You moved the orders earlier, but not by this part's delay of {delay}."
    :forgot_safety => "You left out the safety stock. The week has to end with {part.safety} still on the shelf, so add that to the use."
    :minimum_ignored =>
      "You asked for just the shortage, but no fewer than {part.batch} can be ordered."
    :minimum_as_batch => "You rounded up to a multiple of {part.batch}, but that's only a minimum. Above it, bring just the shortage."
    :next_week_missed => "You asked for just the shortage, but an order for {plural} covers next week too. Add next week's use, less what's on order for it."
    :safety_taken_off => "You took off the safety stock of {part.safety}. Those {plural} are still on the shelf, so they're part of the closing stock."
  }
}

// Returns weeks that count from 0 as, for instance, "weeks 2, 4 and 5".
pub fn weeks_text(weeks: [Int]) -> Text {
  "{if weeks.size == 1 { "week" } else { "weeks" }} {list_text(weeks.map(week => "{week + 1}"))}"
}

pub fn list_text(items: [Text]) -> Text {
  if items.size < 2 { return items.join("") }
  "{items[..items.size - 1].join(", ")} and {items[items.size - 1]}"
}
