// The page's state, which is one Training. Other files change it only through the functions here.
import ./attempt { orders_of }
import ./grid { Cell, Step }
import ./training { Training }

pub var current = Training()

pub live attempt = @current.attempt
pub live parts = @attempt.problem.parts()
pub live sheets = @attempt.sheets()
pub live orders = orders_of(@sheets)

pub fn write(cell: Cell, text: Str) { @current.attempt.write(cell, text) }

pub fn note_help(step: Step) { @current.attempt.note_help(step) }

pub fn hand_in() { _ = @current.hand_in() }

pub fn start_next() { @current.start_next(new_seed()) }

pub fn start_drill(step: Step) { @current.start_drill(new_seed(), step) }

fn new_seed() -> Int { Random.below(1_000_000_000) }
