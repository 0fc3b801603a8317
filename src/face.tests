import ./event { replay }
import ./slice { Fault, Surface }

test "a fossil in the wrong cell makes two mismatches" {
  expect mismatches(replay([:bury(:mud, 2, 0)]), replay([:bury(:mud, 2, 37)]))
    == [Place { x: 0, y: 2 }, Place { x: 37, y: 2 }]
}

test "a fault's scar counts, even where the rock is the same" {
  fault = Fault { foot: 5, lean: :right, run: 1, slip: 3 }
  expect mismatches(replay([:slip(fault), :erode(Surface { height: 2 })]), Slice.new())
    == [Place { x: 5, y: 0 }, Place { x: 6, y: 1 }]
}

test "the top row counts, and rock above it doesn't" {
  full = replay([:lay(:mud, 12)])
  expect mismatches(full, replay([:lay(:mud, 11)])).size == cliff_width
  expect mismatches(full, replay([:lay(:mud, 12), :lay(:sand, 3)])).is_empty()
}
