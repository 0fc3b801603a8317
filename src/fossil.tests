import ./event { replay }
import ./slice { Across, Fault, Rows, Surface, cliff_height }
import /test/game { left, play }

const burial = Event.bury(:mud, 3, 5)
const thrust = Event.slip(Fault { foot: 0, lean: :right, run: 2, slip: 8 })

fn reports(events: [Event]) -> List<Text> { journey(events).map(stage => stage.report()) }

test "each event says what it did to the fossil" {
  expect reports([
    :lay(:sand, 1),
    burial,
    :lay(:lime, 2),
    :intrude(20, 28),
    thrust,
    :erode(Surface { height: 8 }),
  ])
    == [
      "not buried yet.",
      "not buried yet.",
      "buried. It lies 2 deep.",
      "covered deeper. It lies 4 deep.",
      "undisturbed. It lies 4 deep.",
      "carried 4 up and 8 right. It lies 4 deep.",
      "brought nearer the surface. It lies at the surface.",
    ]
}

test "the fossil can be melted, worn away or never buried, and then stays lost" {
  expect reports([burial, :intrude(4, 28), :lay(:sand, 1)])[2..]
    == ["melted by the magma.", "lost for good."]
  expect reports([burial, :erode(Surface { height: 2 })])[2] == "worn away."
  expect reports([:tilt(-8), burial, :tilt(8)])[2..]
    == ["left on high ground, where it rotted.", "lost for good."]
}

test "the fossil can be carried left and down" {
  drop = Event.slip(Fault { foot: 4, lean: :right, run: 1, slip: -2 })
  expect reports([burial, drop])[2] == "carried 2 down and 2 left. It lies 2 deep."
}

test "the fossil is followed out of view" {
  expect reports([burial, :tilt(14)])[2] == "carried 5 down. It lies 2 deep, out of view."
}

test "a fossil can be set in a thin bed out of view" {
  expect reports([:lay(:sand, 12), :bury(:mud, 1, 5)])[2]
    == "set in a thin bed. It lies at the surface, out of view."
}

test "a trail has a stop for each move, and none for a rest" {
  expect stops(journey([burial, :lay(:sand, 3), thrust, :lay(:lime, 1)]))
    == [Place { x: 5, y: 2 }, Place { x: 13, y: 6 }]
}

test "every stage has the fossil where that much history leaves it" (later: List<Event>) {
  events = [burial] + later.first_items(8)
  for time, stage in journey(events) { expect stage.place == find(replay(events[..time])) }
}

test "the report says buried just when a new fossil has rock on it" (
  others: List<Event>,
  depth: Rows,
  shell_at: Across,
) {
  var events = others.filter(event => event is not :bury(..))
  events.truncate(8)
  burial_time = events.size / 2 + 1
  events.insert(burial_time - 1, :bury(:mud, depth, shell_at))
  for time, report in reports(events) {
    ground = replay(events[..time])
    phrase = report.cut('.').0
    if time == burial_time and find(ground) is some(place) {
      is_bare = ground.at(place.x, place.y + 1) is none
      expect phrase == if is_bare { "set in a thin bed" } else { "buried" }
    } else {
      expect phrase != "buried" and phrase != "set in a thin bed"
    }
  }
}

test "the fossil is reported at each step, and f marks where it has been" {
  expect play(1, "321").fossil_report() == "carried 4 up and 8 right. It lies 5 deep."
  expect play(1, "321{left}").fossil_report() == "covered deeper. It lies 5 deep."
  cliff = play(1, "321f").cliff(:yours)
  expect cliff[cliff_height - 3][5] == '1' and cliff[cliff_height - 7][13] == '@'
  expect play(1, "321ff") == play(1, "321")
}

test "a new fossil with nothing above it is set in a thin bed" {
  (site, keys) = each((5, "16"), (6, "14"), (7, "93"))
  expect play(site, keys).fossil_report() == "set in a thin bed. It lies at the surface."
}

test "a fossil in a thin bed can be covered, and stepping back lays it bare again" {
  expect play(5, "163").fossil_report() == "covered deeper. It lies 3 deep."
  expect play(5, "163{left}").fossil_report() == "set in a thin bed. It lies at the surface."
}

test "one cell buries a fossil, and one that erosion lays bare isn't in a thin bed" {
  expect play(5, "6").fossil_report() == "buried. It lies 1 deep."
  expect play(5, "63715").fossil_report() == "brought nearer the surface. It lies at the surface."
}

test "where the fossil comes back to a place, the trail has only the later number" {
  rows = play(2211, "5734168f").cliff(:yours).reversed()
  expect rows[4][14] == '@' and rows[3][10] == '2' and rows[2][10] == '3'
  expect rows.join([]).filter(char => char.is_digit()) == ['3', '2']
}

test "f says what the trail's numbers are" {
  expect play(1, "31f").message()
    == "The yellow numbers mark where your fossil has rested before, in order. Step through time to watch it travel."
}
