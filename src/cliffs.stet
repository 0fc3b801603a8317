// The cliffs, from easy to hard. Within one cliff, no two beds are of the same rock and no two
// faults lean the same way, so that a clue can name each by how it looks.
import ./puzzle { Puzzle }
import ./slice { Fault, Surface }

pub const puzzles: List<Puzzle> = [
  Puzzle {
    name: "Miller's Quarry",
    riddle: "Our ammonite died in mud, long before any sand was laid. So why was there sand beneath it? Press 1, 2 and 3 in the order that you think things happened.",
    label: "AMMONITE. Buried in mud and sealed under sand, then shoved up a thrust fault and over the very sand that had covered it.",
    offered: [
      :slip(Fault { foot: 0, lean: :right, run: 2, slip: 8 }),
      :lay(:sand, 3),
      :bury(:mud, 3, 5),
    ],
    true_order: [2, 1, 0],
  },
  Puzzle {
    name: "Heron Gorge",
    riddle: "An angler found this sea urchin in the wall of a gorge. Read the beds from the bottom up, on the side of the fault that stayed still.",
    label: "SEA URCHIN. It lived on a floor of lime and was smothered by clay. A thrust lifted it, and a river dug down almost to its grave.",
    offered: [
      :lay(:sand, 3),
      :erode(Surface { height: 10, river_at: 24 }),
      :bury(:clay, 2, 30),
      :slip(Fault { foot: 37, lean: :left, run: 2, slip: 8 }),
      :lay(:lime, 2),
    ],
    true_order: [4, 2, 0, 3, 1],
  },
  Puzzle {
    name: "Slantwise Point",
    riddle: "Beds are laid level, yet the ones around this trilobite slope. A bed that's still level must be younger than the tilting.",
    label: "TRILOBITE. Its beds were tilted and planed off, and a new sea spread sand over their edges. Only then did the thrust come.",
    offered: [
      :erode(Surface { height: 7 }),
      :lay(:mud, 4),
      :slip(Fault { foot: 0, lean: :right, run: 2, slip: 6 }),
      :lay(:sand, 3),
      :tilt(-5),
      :bury(:lime, 2, 7),
    ],
    true_order: [5, 1, 4, 0, 3, 2],
  },
  Puzzle {
    name: "Collier's Scar",
    riddle: "A dike is younger than all that it cuts, and older than all that cuts it. Take care: from here on, you may be offered an event that never happened.",
    label: "SEED FERN. It fell in the sand below a coal swamp. Magma just missed it, and a thrust snapped the dike and carried both uphill.",
    offered: [
      :lay(:clay, 2),
      :slip(Fault { foot: 36, lean: :left, run: 2, slip: 8 }),
      :tilt(4),
      :bury(:sand, 2, 34),
      :erode(Surface { height: 10, river_at: 30 }),
      :intrude(29, 28),
      :lay(:coal, 3),
    ],
    true_order: [3, 6, 5, 0, 1, 4],
  },
  Puzzle {
    name: "Cinder Arch",
    riddle: "This fish was found just under a blanket of ash. Faults break straight, so what happened to this one?",
    label: "ARMORED FISH. Thrust over younger lime, then arched up with the fault itself. Erosion laid it bare, and ash saved it just in time.",
    offered: [
      :fold(12, 3),
      :lay(:ash, 4),
      :lay(:lime, 3),
      :tilt(-4),
      :erode(Surface { height: 10 }),
      :bury(:mud, 2, 3),
      :slip(Fault { foot: 0, lean: :right, run: 2, slip: 8 }),
    ],
    true_order: [5, 2, 6, 0, 4, 1],
  },
  Puzzle {
    name: "Crosscut Head",
    riddle: "Two faults cross below the spot where this sea lily lay. The one that's broken in two is the older.",
    label: "SEA LILY. Squeezed far over younger sand, buried in gravel, and dropped again when the land pulled apart. The dike came last.",
    offered: [
      :slip(Fault { foot: 23, lean: :right, run: 1, slip: -3 }),
      :lay(:gravel, 3),
      :intrude(15, 28),
      :bury(:clay, 4, 32),
      :fold(20, -3),
      :erode(Surface { height: 11 }),
      :slip(Fault { foot: 34, lean: :left, run: 2, slip: 12 }),
      :lay(:sand, 4),
    ],
    true_order: [3, 7, 6, 5, 1, 0, 2],
  },
  Puzzle {
    name: "Lost River Bluff",
    riddle: "Gravel marks a valley that's no longer there, and the beds under this ichthyosaur sag. Which of them were there to be bent?",
    label: "ICHTHYOSAUR. Its sea floor sagged and filled with sand. A thrust drove it over that sand, and a river came, and choked on gravel.",
    offered: [
      :intrude(14, 28),
      :lay(:gravel, 4),
      :bury(:mud, 2, 7),
      :erode(Surface { height: 9 }),
      :slip(Fault { foot: 3, lean: :right, run: 3, slip: 12 }),
      :lay(:sand, 6),
      :erode(Surface { height: 6, river_at: 5 }),
      :lay(:lime, 2),
      :fold(13, -3),
    ],
    true_order: [7, 2, 8, 5, 0, 4, 6, 1],
  },
  Puzzle {
    name: "The Curator's Despair",
    riddle: "Three curators have retired without writing this sea scorpion's label. All nine of these events happened.",
    label: "SEA SCORPION. Tilted, spared by one fault, lifted by another, missed by magma and hidden under ash. It took the long way here.",
    offered: [
      :lay(:sand, 3),
      :intrude(30, 28),
      :slip(Fault { foot: 14, lean: :right, run: 1, slip: -3 }),
      :lay(:ash, 3),
      :tilt(4),
      :slip(Fault { foot: 31, lean: :left, run: 2, slip: 6 }),
      :bury(:lime, 3, 25),
      :erode(Surface { height: 11 }),
      :lay(:clay, 6),
    ],
    true_order: [6, 4, 8, 2, 0, 5, 1, 7, 3],
  },
]
