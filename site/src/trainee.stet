// The page's state, which is one Training that's saved in the browser. Other files change it only
// through the functions here.
import storage
import ./attempt { Attempt, orders_of }
import ./grid { Cell, Step }
import ./training { Training }

live store = storage.slot("training", Training())

pub live current = @store.value
pub live level = @current.progress.level
pub live attempt = @current.attempt
pub live parts = @attempt.problem.parts()
pub live sheets = @attempt.sheets()
pub live orders = orders_of(@sheets)

// Whether saved work couldn't be read, and she has yet to dismiss the notice. It outlasts the save
// that replaces that work, so that typing can't take the notice away before she has read it.
pub var has_loss_notice = false

task notice_loss {
  run while @store.is_unreadable

  @has_loss_notice = true
}

pub fn dismiss_loss_notice() { @has_loss_notice = false }

// Every save goes through here. It looks before it writes, since a tab that was frozen may not have
// heard that what it's about to replace is unreadable.
fn change<R: Owned>(make_change: pure fn(edit Training) -> R) -> R {
  was_known = @store.is_unreadable
  @store.read_again()
  if @store.is_unreadable and not was_known { @has_loss_notice = true }
  @store.change(make_change)
}

pub fn write(cell: Cell, text: Str) { change(it => it.attempt.write(cell, text)) }

pub fn note_help(step: Step) { change(it => it.attempt.note_help(step)) }

// Hands in the open sheet as she saw it when she asked, and returns whether it did. It doesn't if
// another tab has changed her work since.
pub fn hand_in(seen: Attempt) -> Bool { change(it => it.attempt == seen and it.hand_in()) }

pub fn start_next() {
  seed = new_seed()
  change(it => it.start_next(seed))
}

pub fn start_drill(step: Step) {
  seed = new_seed()
  change(it => it.start_drill(seed, step))
}

pub fn start_level_2() { change(it => it.start_level_2()) }

pub fn start_over() {
  dismiss_loss_notice()
  change(it => it.start_over())
}

fn new_seed() -> Int { Random.below(1_000_000_000) }
