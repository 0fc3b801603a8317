# How the Fossil Got There

This is a puzzle for the terminal, which teaches you to read a history from layers of rock. A museum's fossil came from a cliff where older rock lies above younger. You put burial, tilting, faulting and erosion in order, and watch your own cliff form beside the real one, until they match cell for cell. The museum has eight cliffs, and there are 3,000 more at field sites.

## Running it
Build the game and start it, in a terminal of at least 80 columns by 24 rows.

```
stet build
tmp/main
```

Press 3, 2 and 1. That buries the fossil in mud, lays sand on top and thrusts up a fault, which solves the first cliff:

```
 How the Fossil Got There  1. Miller's Quarry           ✓  2  3  4  5  6  7  8
 Your cliff          every cell matches  The real cliff         @ is the fossil


 ..................                      ..................
 ....................                    ....................
 ......................                  ......................
 ----------------╱╱╱╱╱╱╱╱                ----------------╱╱╱╱╱╱╱╱
 --------------╱╱......................  --------------╱╱......................
 ------------╱@........................  ------------╱@........................
 ++++++++++╱╱..........................  ++++++++++╱╱..........................
 ++++++++╱╱----------------------------  ++++++++╱╱----------------------------
 ++++++╱╱------------------------------  ++++++╱╱------------------------------
 ++++╱╱--------------------------------  ++++╱╱--------------------------------
 ++╱╱++++++++++++++++++++++++++++++++++  ++╱╱++++++++++++++++++++++++++++++++++
 ╱╱++++++++++++++++++++++++++++++++++++  ╱╱++++++++++++++++++++++++++++++++++++
  granite › mud › sand ›[thrust]
 1✓↑╱  Thrust up a fault   2✓... Lay down sand       3✓-@- Bury fossil in mud
 Your fossil: carried 4 up and 8 right. It lies 5 deep.
 Solved! AMMONITE. Buried in mud and sealed under sand, then shoved up a thrust
 fault and over the very sand that had covered it. (n: next cliff)
 1-9 add  x remove  ←→ time  f fossil  m mismatch  c clue  g go  ? help  q quit
```

Press q to quit. To start at another site, give its number, as in `tmp/main --site 2417`. The option `--answer` prints a site's true history, and needs no terminal. Its first line is the keys to press.

```
$ tmp/main --answer 2417
267531
2 Bury fossil in coal
6 Lay down lime
7 Inject a magma dike
5 Thrust up a fault
3 Lay down gravel
1 Drop down a fault
```

## Playing
Your cliff is on the left, and starts as two rows of level granite (`+`). The real cliff is on the right. The fossil is `@`, and each kind of rock has its own pattern. The events on offer are numbered below the cliffs, and they're of these kinds:

- A **bed** is a layer of sediment, such as mud or sand, that's laid on top of the ground. One of them buries the fossil.
- A **tilt** makes the ground slope, and a **fold** bends it into an arch or a trough.
- A **fault** breaks the rock along a slope, and slides what's above the break. A thrust slides it up, and a drop slides it down. The line of ╱ or ╲ that a fault leaves is its **scar**.
- A **dike** (`#`) is a wall of magma that rises through the rock that's already there.
- **Erosion** wears the top flat, or carves a valley.

The events that you've chosen are your **history**, which is on the line under the cliffs. You can use each event once or leave it out, and some sites offer one that never happened. You win when your whole history builds a cliff that matches the real one in every visible cell, wherever you stand in that history. The site then gets a tick (✓). Until then, a riddle tells you something about the site, and after a win its label takes the riddle's place.

| Key | What it does |
|-|-|
| 1 to 9 | Makes that event happen next, or moves it to the present |
| x, Backspace, Delete | Removes the present event, which is the one in brackets |
| < > | Moves the present event earlier or later |
| r | Clears the history |
| ← →, Home, End | Steps through time |
| Space | Replays the history, or stops the replay |
| f | Marks the fossil's trail |
| m | Picks out the cells that don't match |
| c | Shows the next clue to which layers cut across which |
| b | Peeks at the real cliff as it stood one event ago, or ends the peek |
| Esc | Ends the peek, and puts the trail, the mismatches or the clue away |
| n p | Goes to the next or the previous cliff |
| g | Goes to a site by its number |
| ? q | Shows the help, or quits |

### If you're stuck
Press m to cross out the cells of your cliff that are wrong, and to fade the cells that match.

Press c for a **clue**. A clue names something that one cliff shows and the other doesn't, such as sand laid right on mud, or a dike cutting through clay. That tells you which came later. Its cells stay lit while the rest of that cliff fades, and m tells you the first clue too.

If there's no clue, c and m give **advice**. When all that differs is the rock under the scars, they name the two rocks. Otherwise they say that the same layers meet in both cliffs, or tell you to compare which layers touch.

Press f for the fossil's **trail**, which numbers the places where it has rested.

Press b for a **peek**. The right-hand picture then shows the real cliff just before its last event, and stays so while you work, until you press b or Esc or go to a site. The count of cells that differ, m and c all compare the two pictures on the screen. It's still the finished cliff that you have to match to win, and a peek costs nothing. While your cliff matches the finished one, m and c pick out nothing.

### The sites
Every site is open from the start, and keeps its history, its present time and its tick until you quit. The game makes up each field site from its number, so a teacher can set one for a class.

| Sites | Grade | Events that happened | Offered, but never happened |
|-|-|-|-|
| 1 to 8 | the museum's | 3 to 9 | none or one |
| 1000 to 1999 | easy | 4 or 5 | none |
| 2000 to 2999 | medium | 6 or 7 | one |
| 3000 to 3999 | hard | 8 | one |

## Limits
The puzzle has these limits:
- Nothing is saved when you quit.
- Another history may win, even a shorter one. The riddle and a museum label tell of the true one.
- Matching the peek can be a dead end, since rock out of view may differ. At a few sites, such as 2651, the peek is nearly the finished cliff.
- Where the fossil comes back to a place, the trail shows only the later number.
- A scar hides its cell's pattern, but the rock under it still has to match. That rock shows only in its color, so without color two cliffs can look alike and still not match.

Others come from the terminal:
- In a window under 80 by 24, a notice hides the board, and of the keys above only q works.
- The game looks best with 256 colors. With fewer, the rock is drawn by its patterns alone. It goes by TERM and COLORTERM for how many there are.
- Fading needs a terminal that can dim its text.
- Backspace does nothing if the terminal sends it as Ctrl-H.
- Pasted text is ignored, at g's question too, so type a site's number. That takes a terminal that marks a paste as one, as most do. Any other paste is read as keys.

The picture can't always tell whether a bed was cut, or only settled against a dike or a scar. So c and m leave a clue out in these three cases:
- If any visible row of a cliff has the dike, however narrow, with the same rock directly on both sides, no clue denies that the dike cuts that rock in that cliff. A scarred cell counts as its rock. This holds even if the bed did only settle around the dike's tip.
- No clue denies a cut in a cliff where the fault or the dike came after the rock, and a visible cell of the scar or the dike shares a side with that rock, even across a fault. If the rock only settled against an older scar, the clue is given.
- In a few histories at the field sites, a younger bed ends up looking just as if the dike had cut it. No clue is given that would misdate the dike.

## What's proved
The proofs stop at what's handed to the drawing code, and don't say which key gives which command.

The ground:
- A bed only adds cells on top, up to one level, and leaves every cell that was there as it was. Its only fossil is the shell that it buries.
- A fault leaves the rock below its plane alone. What's above slides sideways by the slip, keeps its order, and is scarred only in its lowest cell, unless that's the fossil. No rock is made or lost.
- Erosion takes just what's above its surface. A dike melts just the cells in its path, and fills no empty one.
- Tilts and folds move whole columns. A tilt follows its slope to the nearest row. A fold has its full height at its center, no more on its flanks, and none beyond them.
- A cliff is what its history's events make of bare granite, each in turn, by those rules.

The history, and winning:
- A history holds only offered events, once each. Adding, removing or moving one does just that, and keeps the others in order.
- Each command to edit the history or step through it is carried out.
- No command is obeyed unless the board was found to fit the window. Measuring the window is only tested.
- Only an edit changes a history, and only that of the cliff on the screen. Stepping and replaying don't.
- Typing a number or going to another site changes no site's history, present time or tick. A site starts with no history and no tick.
- Once an animation is over, the player's cliff is the one that her past events build, so stepping back gives what was there before.
- The mismatches are the visible cells that differ between the two cliffs that are shown, once each. Cells differ in their rock or in their scar.
- A history is judged a win exactly when the cliff that it builds matches the finished real one in every visible cell. Every cliff has such a history.
- "Solved!" is said exactly when the history wins, peek or no peek. There's one exception: if you step back to a time that doesn't match the finished cliff, the message of f, m or c takes its place.
- No cell is faded or crossed out while the player's cliff matches the finished one, peek or no peek.
- A cliff gets its tick when an edit makes a win, never without a win, and keeps it.

The sites:
- A number always has the same puzzle, whatever the player did before.
- The site changes only by going to the next, to the previous or to the number that was typed. Reading that number is only tested. Going to the next or the previous never crosses between the museum and the field.

The peek:
- It shows just what the site's true history builds without its last event. With the peek off, the real cliff is the finished one.
- Turning it on or off changes no site's history, present time or tick. The command that b gives changes nothing else at all, so it stops no animation or replay.
- It's off at the start. It changes only by the commands that b and Esc give on the board, or by going to a site, and the last two always leave it off.
- What's said below of the fossil and the clues holds during a peek too, of the cliff that's shown and the history that built it.

The fossil:
- Neither cliff ever holds a second fossil, in view or out of it, even during an animation.
- At each time, the fossil's journey has the cell that holds it, or none if there's no fossil. It has the right depth there too, and the right distance from the place before.
- The journey has a burial just when the fossil is new and has at least one cell above it.

The clues:
- A clue is about something that one cliff shows, and the other doesn't show anywhere. It's proved for these meanings of "shows":
  - One rock is laid on another where an unscarred cell of it lies right on the other.
  - A fault cuts a rock where its scar is in that rock, or right on top of it.
  - A dike cuts a rock where one row has that rock directly on both sides of it. A clue only points that out where the dike has its full width, and goes on upward.
- No clue denies that a fault or a dike cuts a rock, if it came later and can be seen touching that rock.
- What a clue says came later did come later in that cliff's history, the dike included. For the dike, that's because each clue is checked against the history, and left out if it's wrong.
- Whatever only one cliff shows gets just one clue, unless it's one of the three cases under Limits. The clue marks all the cells that show it, and no others.
- When there's no clue, the advice is about what a scar hides just when every cell that differs has the same scar in both cliffs. The rocks that are found for it are those of the leftmost such cell, and the lowest of those.
- Otherwise the advice is that the same layers meet in both cliffs just when they do. The words of each advice, which rock they put in which cliff, and that c and m show them are only tested, against a plain model.

## What's only tested
The tests check these things, and no proof covers them:
- That the museum never has a clue left out for misdating the dike. test/dike_ages.stet checks every cliff that its events can build with a dike. slow/every_history.stet, which is run by hand, checks all ages and the number of fossils in each of the museum's histories.
- That a fair puzzle is found for every field site. test/field_sites.stet makes all 3,000, checks their fairness by rules of its own, and wins each at 80 by 24. It matches each one's peek too, which mustn't win. It also checks their riddles and labels, that they vary, that their keys give nothing away, and that no site has changed since it was published.
- The curve of a fold's flanks.
- The words of the clues and of the fossil's report, why the fossil was lost, its trail, and the order of the clues.
- That each cliff's fossil lies above younger rock, and that each cliff can be won from the keyboard.
- That no cliff offers two beds or two faults that look alike, so that a clue can only mean one.
- That each key gives the right command, that the other commands do their jobs, the animation and all that's drawn. Random keys are played against a plain model, comparing both cliffs, the score, the timeline, the ticks and "Solved!", with the peek on and off.
- That on a terminal with 8 or 16 colors, nothing is drawn in its background's color, bright or ordinary.
- That pasted text is ignored.
- That the board is hidden just when the window is under 80 by 24, that q still quits then, and that no key is kept for later. Random keys and resizes are played against a game that never got the hidden keys.

## What's checked as it runs
Arithmetic and indexes that aren't proved safe are checked as the game runs. The proofs say nothing of a call that fails such a check.

A field site's fairness is checked each time that it's made. The game draws puzzles from the site's number until one passes.

## The code
| In src/ | What it has |
|-|-|
| rock, slice, event | The ground, and what each event does to it |
| face, puzzle, cliffs | Matching, winning and the museum's cliffs |
| field, fairness, atlas | Making up a field site, judging it, and the sites' numbers |
| dig, app, app_spec | The player's history, the state of the game, and the terms that its claims use |
| fossil | The fossil's journey |
| clues, omissions, advice | What c and m say: the clues, the reasons for leaving one out, and the advice when there's none |
| contacts, dating | What one picture shows, and whether that's true of its history |
| paint, scene, help, view, main | The screen and the keys |

A subject's tests are in its module's .tests file, whether or not they go through the screen. The peek, the animation and the plain model of the whole game have .tests files of their own. In test/, game.stet plays keys at a site and reads the screen, and cells.stet, ages.stet and site_rules.stet are the other shared helpers.

To check everything, run `stet prove --thorough` and then `stet test --thorough --scripts`. NOTES.md has the rules that must always hold, and the finer ones that aren't given here.
