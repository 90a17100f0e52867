test "the weakest row has the shortest run, and a known slip settles a tie" {
  var progress = Progress {}
  for step in Step.all { progress.skill(step).streak = 2 }
  progress.skill(:shortage).slip = :forgot_stock
  progress.skill(:closing).streak = 1
  expect progress.weakest() == :closing

  progress.skill(:order) = Skill { streak: 1, slip: :not_shifted }
  expect progress.weakest() == :order
}

test "a row is stressed for her own last slip, or else for the commonest" {
  var progress = Progress {}
  expect progress.stress_for(:order).slip == :shifted_later
  progress.skill(:order).slip = :not_shifted
  expect progress.stress_for(:order).slip == :not_shifted
}
