table letter(rock: Rock, scar: Lean?) -> Str {
  _        | some(:left)  => "<"
  _        | some(:right) => ">"
  :granite | _            => "+"
  :basalt  | _            => "#"
  :fossil  | _            => "@"
  :mud     | _            => "m"
  :sand    | _            => "s"
  _        | _            => "?"
}

// The bottom left corner of the cliff, with a line for each row.
fn sketch(slice: Slice, columns: Int, rows: Int) -> Text {
  var lines = List<Text>()
  for y in reverse 0..rows {
    var line = ""
    for x in 0..columns {
      line.add(if slice.at(x, y) is some(cell) { letter(cell.rock, cell.scar) } else { "." })
    }

    lines.push(line)
  }

  lines.join("\n")
}

// Two rows of mud with the fossil in it, under a row of sand.
fn beds() -> Slice {
  var slice = Slice.new()
  slice.lay(:mud, 2, shell_at: 4)
  slice.lay(:sand, 1)
  slice
}

test "each bed lies on the one before, and the shell stays on the old sea floor" {
  expect sketch(beds(), 8, 6) == """
    ........
    ssssssss
    mmmmmmmm
    mmmm@mmm
    ++++++++
    ++++++++
    """
}

test "level erosion takes all that's above it, and adds nothing" {
  var slice = beds()
  slice.erode(Surface { height: 9 })
  expect slice == beds()
  slice.erode(Surface { height: 2 })
  expect slice == Slice.new()
}

test "sediment fills a valley from the bottom, and misses a shell on high ground" {
  var slice = beds()
  slice.erode(Surface { height: 1, river_at: 8 })
  slice.lay(:sand, 2, shell_at: 0)
  expect sketch(slice, 18, 5) == """
    ..................
    .................m
    mmmsssssssssssmmmm
    ++++++sssss+++++++
    ++++++++++++++++++
    """
}

test "a tilt lifts one side and lowers the other" {
  var slice = beds()
  slice.tilt(-4)
  expect sketch(slice, cliff_width, 7) == """
    sssss.................................
    mmmmmssssssssss.......................
    mmmm@mmmmmmmmmmsssssssss..............
    +++++mmmmmmmmmmmmmmmmmmmssssssssss....
    +++++++++++++++mmmmmmmmmmmmmmmmmmmssss
    ++++++++++++++++++++++++mmmmmmmmmmmmmm
    ++++++++++++++++++++++++++++++++++mmmm
    """
}

test "a fold is an even arch, and leaves distant ground alone" {
  var slice = Slice.new()
  slice.fold(15, 3)
  expect sketch(slice, 31, 6) == """
    ...............................
    ............+++++++............
    ........+++++++++++++++........
    ....+++++++++++++++++++++++....
    +++++++++++++++++++++++++++++++
    +++++++++++++++++++++++++++++++
    """
}

test "a dike cuts older beds, and stops under younger ones" {
  var slice = beds()
  slice.intrude(1, cliff_height)
  slice.lay(:mud, 1)
  expect sketch(slice, 6, 7) == """
    ......
    mmmmmm
    s##sss
    m##mmm
    m##m@m
    +##+++
    +##+++
    """
}

test "a thrust carries old rock and its fossil out over young rock" {
  var slice = beds()
  slice.slip(Fault { foot: 2, lean: :right, run: 1, slip: 5 })
  expect sketch(slice, 14, 10) == """
    ssssssss......
    mmmmmmmms.....
    mmmmmmmmms....
    ++++++++mms...
    +++++++>>@>>..
    ++++++>sssssss
    +++++>mmmmmmmm
    ++++>mmmmmmmmm
    +++>++++++++++
    ++>+++++++++++
    """
}

test "a fault that slips down its slope drops the beds above it" {
  var slice = beds()
  slice.slip(Fault { foot: 8, lean: :left, run: 1, slip: -2 })
  expect sketch(slice, 14, 6) == """
    ..............
    ssss..........
    mmmmm.........
    mmmm@m<sssssss
    +++++++<mmmmmm
    ++++++++<mmmmm
    """
}
