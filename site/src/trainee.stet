// The page's state, which is one Training that's saved in the browser. Other files change it only
// through the functions here.
import storage
import ./attempt { Attempt, orders_of }
import ./grid { Cell, Step }
import ./training { Training }

live store = storage.slot("training", Training())

pub live current = @store.value
pub live attempt = @current.attempt
pub live parts = @attempt.problem.parts()
pub live sheets = @attempt.sheets()
pub live orders = orders_of(@sheets)

pub fn write(cell: Cell, text: Str) { @store.change(it => it.attempt.write(cell, text)) }

pub fn note_help(step: Step) { @store.change(it => it.attempt.note_help(step)) }

// Hands in the open sheet as she saw it when she asked, and returns whether it did. It doesn't if
// another tab has changed her work since.
pub fn hand_in(seen: Attempt) -> Bool { @store.change(it => it.attempt == seen and it.hand_in()) }

pub fn start_next() {
  seed = new_seed()
  @store.change(it => it.start_next(seed))
}

pub fn start_drill(step: Step) {
  seed = new_seed()
  @store.change(it => it.start_drill(seed, step))
}

pub fn start_over() { @store.change(it => it.start_over()) }

fn new_seed() -> Int { Random.below(1_000_000_000) }
