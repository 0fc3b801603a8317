// Editing a history and stepping through it, first in a Dig and then from the keyboard.
import /test/game { backspace, delete, end, home, left, play, right }

fn dig_with(order: [Size]) -> Dig {
  var dig = Dig.new(Puzzle {
    name: "Sample",
    riddle: "",
    label: "",
    offered: [:bury(:mud, 3, 5), :lay(:sand, 2), :tilt(5), :lay(:coal, 1)],
    true_order: [0, 1, 2],
  })

  for choice in order { dig.add(choice) }
  dig
}

test "an event is added at the present, ahead of the events still to come" {
  var dig = dig_with([0, 2])
  dig.go_to(1)
  dig.add(1)
  expect dig.order == [0, 1, 2] and dig.now == 2 and dig.latest_event() == :lay(:sand, 2)
}

test "adding an event again moves it, from the past or from the future" {
  var dig = dig_with([0, 1, 2, 0])
  expect dig.order == [1, 2, 0] and dig.now == 3
  dig.go_to(0)
  dig.add(2)
  expect dig.order == [2, 1, 0] and dig.now == 1
}

test "removing takes out the latest event, and nothing at the start of time" {
  var dig = dig_with([0, 1, 2])
  dig.go_to(1)
  dig.remove()
  expect dig.order == [1, 2] and dig.now == 0
  dig.remove()
  expect dig.order == [1, 2] and dig.latest_event() is none
}

test "an event moves earlier and later, as far as the ends" {
  var dig = dig_with([0, 1, 2])
  for _ in 0..5 { dig.move_earlier() }
  expect dig.order == [2, 0, 1] and dig.now == 1
  for _ in 0..5 { dig.move_later() }
  expect dig.order == [0, 1, 2] and dig.now == 3
}

test "stepping back shows the cliff as it was, and time stops at both ends" {
  var dig = dig_with([0, 1, 2])
  dig.go_to(1)
  expect dig.cliff_at(dig.now) == dig_with([0]).cliff_at(1)
  dig.go_to(-1)
  expect dig.now == 0 and dig.cliff_at(dig.now) == Slice.new()
  dig.go_to(4)
  expect dig.now == 3
}

test "the whole history wins or loses, whatever the time" {
  var won = dig_with([0, 1, 2]), spoiled = dig_with([0, 1, 2, 3])
  won.go_to(each(0..=3))
  spoiled.go_to(3)
  expect won.is_won() and not spoiled.is_won()
}

test "the wrong order doesn't win, until it's mended" {
  expect not play(1, "312").has("Solved")
  expect play(1, each("312<", "3121", "312x1x21", "312{left}>", "312r321")).has("Solved")
}

test "stepping back shows the cliff as it was, and stepping forward brings it back" {
  expect play(1, "321{left}").cliff(:yours) == play(1, "32").cliff(:yours)
  expect play(1, "321{left}").timeline() == "granite › mud ›[sand]› thrust"
  expect play(1, "321{home}").cliff(:yours) == play(1).cliff(:yours)
  expect play(1, each("321{left}{right}", "321{home}{end}")) == play(1, "321")
}

test "a key for an event that isn't offered does nothing" { expect play(1, "49") == play(1) }

test "Backspace and Delete do as x does, and the comma and the period as < and > do" {
  (key, usual) = each((backspace, "x"), (delete, "x"), (",", "<"), (".", ">"))
  expect play(1, "312{left}{key}") == play(1, "312{left}{usual}")
}
