// What the page tests type on the sheets of each level's first product, which is the same for
// everyone. All of it was worked by hand.

// Each row is its figures with spaces between them. One that's left out isn't typed.
pub data Rows {
  use: Text = "",
  shortage: Text = "",
  arrival: Text = "",
  closing: Text = "",
  order: Text = "",
}

// The system's sheets at level 1. There are 20 bicycles in stock, and 10 due in week 4. They take
// 1 week, in batches of 10, and customers want 0 0 20 0 15 0 15 25.
pub const bicycle = Rows {
  shortage: "0 0 0 0 5 0 10 25",
  arrival: "0 0 0 0 10 0 10 30",
  closing: "20 20 0 10 5 5 0 5",
  order: "0 0 0 10 0 10 30 0",
}

// There are 15 in stock, and 15 due in week 4. They take 2 weeks, in batches of 15, and a bicycle
// takes 2.
pub const wheel = Rows {
  use: "0 0 0 20 0 20 60 0",
  shortage: "0 0 0 0 0 10 55 0",
  arrival: "0 0 0 0 0 15 60 0",
  closing: "15 15 15 10 10 5 5 5",
  order: "0 0 0 15 60 0 0 0",
}

// There are 110 in stock, and 60 due in week 4. They take 1 week, in batches of 60. A bicycle takes
// 2, and a wheel 3.
pub const bolt = Rows {
  use: "0 0 0 65 180 20 60 0",
  shortage: "0 0 0 0 75 0 35 0",
  arrival: "0 0 0 0 120 0 60 0",
  closing: "110 110 110 105 45 25 25 25",
  order: "0 0 0 120 0 60 0 0",
}

pub const level_1: List<Rows> = [bicycle, wheel, bolt]

// The system's sheets at level 2, where Use and Orders come filled in.
pub const level_2: List<Rows> = [
  Rows {
    shortage: "0 0 5 0 0 0 15 20",
    arrival: "0 0 10 0 0 0 20 20",
    closing: "20 20 10 20 5 5 10 5",
  },
  Rows {
    shortage: "0 0 0 0 0 20 35 0",
    arrival: "0 0 0 0 0 25 35 0",
    closing: "35 15 15 30 30 15 10 10",
  },
  Rows {
    shortage: "0 0 0 0 50 0 40 0",
    arrival: "0 0 0 0 90 0 40 0",
    closing: "110 90 90 75 60 20 20 20",
  },
]

// Level 1 with one slip, which is to order the wheels in the week that they're needed. The bolts
// then follow correctly from that.
pub const late_wheels: List<Rows> = [
  bicycle,
  Rows { ..wheel, order: "0 0 0 0 0 15 60 0" },
  Rows {
    use: "0 0 0 20 0 65 240 0",
    shortage: "0 0 0 0 0 0 155 0",
    arrival: "0 0 0 0 0 0 180 0",
    closing: "110 110 110 150 150 85 25 25",
    order: "0 0 0 0 0 180 0 0",
  },
]

// Level 1 with just one batch for each shortage, which is too few only in the bicycle's week 8.
// Every other figure follows.
pub const single_batches: List<Rows> = [
  Rows {
    ..bicycle,
    arrival: "0 0 0 0 10 0 10 10",
    closing: "20 20 0 10 5 5 0 -15",
    order: "0 0 0 10 0 10 10 0",
  },
  Rows {
    use: "0 0 0 20 0 20 20 0",
    shortage: "0 0 0 0 0 10 15 0",
    arrival: "0 0 0 0 0 15 15 0",
    closing: "15 15 15 10 10 5 0 0",
    order: "0 0 0 15 15 0 0 0",
  },
  Rows { use: "0 0 0 65 45 20 20 0", closing: "110 110 110 105 60 40 20 20" },
]

// The wheels at level 1, ordered two weeks after they're needed.
pub const wheel_shifted_later = Rows { ..wheel, order: "0 0 0 0 0 0 0 15" }
