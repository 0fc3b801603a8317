import ./slice { Surface }

// The sand is all worn away again, and the tilt isn't part of the story.
fn sample() -> Puzzle {
  Puzzle {
    name: "Sample",
    riddle: "",
    label: "",
    offered: [:bury(:mud, 3, 5), :lay(:sand, 2), :erode(Surface { height: 4 }), :tilt(5)],
    true_order: [0, 1, 2],
  }
}

test "the true history wins, and so does another that looks the same" {
  expect sample().is_won_by([0, 1, 2])
  expect sample().is_won_by([0, 2])
}

test "a history that's short, too long or out of order doesn't win" {
  expect not sample().is_won_by([])
  expect not sample().is_won_by([0, 1])
  expect not sample().is_won_by([0, 1, 2, 3])
  expect not sample().is_won_by([1, 0, 2])
}

test "a history can't repeat an event, or use one that isn't offered" {
  expect is_history([], 0) and is_history([2, 0], 3)
  expect not is_history([1, 1], 3) and not is_history([3], 3)
}
