import ./samples { wheel }

test "only a whole number that fits in a cell is read" {
  expect ["", " 40 ", "-5", "−5", "9999"].map(text => read_figure(text)) == [0, 40, -5, -5, 9999]
  expect ["2.5", "1,5", "1e3", "-", "ten", "10000"].all(text => read_figure(text) is none)
}

fn weeks_known(draft: Draft, steps: [Step]) -> List<Int> {
  known = draft.known(wheel, steps)
  Step.all.map(step => known.row(step).count(it => it))
}

test "a filled row waits for her figures, as far as it's made from them" {
  var draft = Draft {}
  expect weeks_known(draft, [:order]) == [8, 8, 8, 8, 0]
  expect weeks_known(draft, [:use]) == [8, 8, 8, 8, 8]

  // No arrival on the sheet bears on the last two weeks' orders.
  expect weeks_known(draft, [:shortage]) == [8, 0, 0, 0, 2]
  draft.texts.shortage[3] = "25"
  expect weeks_known(draft, [:shortage]) == [8, 4, 4, 4, 4]
  draft.texts.shortage[1] = "-"
  expect weeks_known(draft, [:shortage]) == [8, 3, 3, 1, 4]
}

test "two numbers in a cell aren't run together" {
  expect read_figure(each("1 0", "- 5", "5 -", "5+5")) is none
}
