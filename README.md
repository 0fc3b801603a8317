# How the Fossil Got There

A puzzle for the terminal. A museum's fossil came from a cliff where older rock lies above younger. Put burial, tilting, faulting and erosion in order, and watch your own cliff form beside the real one, until they match cell for cell. The museum has eight cliffs, from three events to nine, and there are 3,000 field sites.

    stet build
    tmp/main
    tmp/main --site 2417      # starts at that site
    tmp/main --answer 2417    # prints its true history, and needs no terminal

The game needs a terminal of at least 80 by 24, and looks best with 256 colors. With fewer colors, the rock is drawn by its patterns alone. In a smaller window a notice hides the board, and of the keys below only q works. Nothing is saved when you quit. Pasted text is ignored, at g's question too, so type a site's number.

| Key | What it does |
|-|-|
| 1 to 9 | Makes that event happen next, or moves it to the present |
| x, Backspace, Delete | Removes the present event, which is the one in brackets |
| < > | Moves the present event earlier or later |
| r | Clears the history |
| ← →, Home, End | Steps through time |
| Space | Replays the history, or stops the replay |
| f | Marks the fossil's trail |
| m | Picks out the cells that don't match |
| c | Shows the next clue to which layers cut across which |
| b | Peeks at the real cliff as it stood one event ago, or ends the peek |
| Esc | Ends the peek, and puts the trail, the mismatches or the clue away |
| n p | Goes to the next or the previous cliff |
| g | Goes to a site by its number |
| ? q | Shows the help, or quits |

To see the first cliff solved, press 3, 2 and 1.

If you're stuck, press b. The right-hand picture then shows the real cliff just before its last event, and stays so while you work, until you press b or Esc or go to a site. The count of cells that differ, m and c all compare the two pictures on the screen. It's still the finished cliff that you have to match to win, and a peek costs nothing. While your cliff matches the finished one, m and c pick out nothing.

A scar hides its cell's pattern, but the rock under it still has to match. If that's all that differs and there's no clue, m and c name the two rocks.

The game makes up each field site from its number, so a teacher can set one for a class.

| Sites | Grade | Events that happened | Offered, but never happened |
|-|-|-|-|
| 1 to 8 | the museum's | 3 to 9 | none or one |
| 1000 to 1999 | easy | 4 or 5 | none |
| 2000 to 2999 | medium | 6 or 7 | one |
| 3000 to 3999 | hard | 8 | one |

The clues have a limit, since the picture can't always tell whether a dike cut a bed, or the bed settled around its tip. If any visible row of a cliff has the dike, however narrow, with the same rock directly on both sides, no clue says that this cliff doesn't show the dike cutting that rock. A scarred cell counts as its rock. Such a clue is left out, under both c and m, even if the bed did only settle there.

Likewise, no clue denies a fault's cut in a cliff where the fault came after the rock, and its scar touches that rock on any side. If the rock only settled against an older scar, the clue is given. Nor does a clue deny a dike's cut in a cliff where the dike came after the rock, and a visible cell of each shares a side, even across a fault.

In a few histories at the field sites, a younger bed ends up looking just as if the dike had cut it. A clue that would misdate the dike is left out too.

## What's proved
The proofs stop at what's handed to the drawing code, and don't say which key gives which command.

The ground:
- A bed only adds cells on top, up to one level, and leaves every cell that was there as it was. Its only fossil is the shell that it buries.
- A fault leaves the rock below its plane alone. What's above slides sideways by the slip, keeps its order, and is scarred only in its lowest cell, unless that's the fossil. No rock is made or lost.
- Erosion takes just what's above its surface. A dike melts just the cells in its path, and fills no empty one.
- Tilts and folds move whole columns. A tilt follows its slope to the nearest row. A fold has its full height at its center, no more on its flanks, and none beyond them.
- A cliff is what its history's events make of bare granite, each in turn, by those rules.

The history, and winning:
- A history holds only offered events, once each. Adding, removing or moving one does just that, and keeps the others in order.
- Each command to edit the history or step through it is carried out.
- No command is obeyed unless the board was found to fit the window. Measuring the window is only tested.
- Only an edit changes a history, and only that of the cliff on the screen. Stepping and replaying don't.
- Typing a number or going to another site changes no site's history, present time or tick. A site starts with no history and no tick.
- Once an animation is over, the player's cliff is the one that her past events build, so stepping back gives what was there before.
- The mismatches are the visible cells that differ between the two cliffs that are shown, once each. Cells differ in their rock or in their scar. A scarred cell's rock shows only in its color, so without color two cliffs can look alike and still not match.
- A history is judged a win exactly when the cliff that it builds matches the finished real one in every visible cell. Every cliff has such a history.
- "Solved!" is said exactly when the history wins, peek or no peek. There's one exception: if you step back to a time that doesn't match the finished cliff, the message of f, m or c takes its place.
- No cell is faded or crossed out while the player's cliff matches the finished one, peek or no peek.
- A cliff gets its tick when an edit makes a win, never without a win, and keeps it.

The sites:
- A number always has the same puzzle, whatever the player did before.
- The site changes only by going to the next, to the previous or to the number that was typed. Reading that number is only tested. Going to the next or the previous never crosses between the museum and the field.

The peek:
- It shows just what the site's true history builds without its last event. With the peek off, the real cliff is the finished one.
- Turning it on or off changes no site's history, present time or tick. The command that b gives changes nothing else at all, so it stops no animation or replay.
- It's off at the start. It changes only by the commands that b and Esc give on the board, or by going to a site, and the last two always leave it off.
- What's said below of the fossil and the clues holds during a peek too, of the cliff that's shown and the history that built it.

The fossil:
- Neither cliff ever holds a second fossil, in view or out of it, even during an animation.
- At each time, the fossil's journey has the cell that holds it, or none if there's no fossil. It has the right depth there too, and the right distance from the place before.
- The journey has a burial just when the fossil is new and has at least one cell above it.

The clues:
- A clue is about something that one cliff shows, and the other doesn't show anywhere. It's proved for these meanings of "shows":
  - One rock is laid on another where an unscarred cell of it lies right on the other.
  - A fault cuts a rock where its scar is in that rock, or right on top of it.
  - A dike cuts a rock where one row has that rock directly on both sides of it. A clue only points that out where the dike has its full width, and goes on upward.
- No clue denies that a fault or a dike cuts a rock, if it came later and can be seen touching that rock.
- What a clue says came later did come later in that cliff's history, the dike included. For the dike, that's because each clue is checked against the history, and left out if it's wrong.
- Whatever only one cliff shows gets just one clue, unless a rule above leaves it out. The clue marks all the cells that show it, and no others.
- When there's no clue, the advice is about what a scar hides just when every cell that differs has the same scar in both cliffs. The rocks that are found for it are those of the leftmost such cell, and the lowest of those.
- Otherwise the advice says "The same layers meet in both cliffs" just when they do. The words of each advice, which rock they put in which cliff, and that c and m show them are only tested, against a plain model.

## What's only tested
- That the museum never has a clue left out for misdating the dike. test/dike_ages.stet checks every cliff that its events can build with a dike. slow/every_history.stet, which is run by hand, checks all ages and the number of fossils in each of the museum's histories.
- That a fair puzzle is found for every field site. test/field_sites.stet makes all 3,000, checks their fairness by rules of its own, and wins each at 80 by 24. It matches each one's peek too, which mustn't win. It also checks their riddles and labels, that they vary, that their keys give nothing away, and that no site has changed since it was published.
- The curve of a fold's flanks.
- The words of the clues and of the fossil's report, why the fossil was lost, its trail, and the order of the clues.
- That each cliff's fossil lies above younger rock, and that each cliff can be won from the keyboard.
- That no cliff offers two beds or two faults that look alike, so that a clue can only mean one.
- That each key gives the right command, that the other commands do their jobs, the animation and all that's drawn. Random keys are played against a plain model, comparing both cliffs, the score, the timeline, the ticks and "Solved!", with the peek on and off.
- That on a terminal with 8 or 16 colors, nothing is drawn in its background's color, bright or ordinary. The game goes by TERM and COLORTERM for how many there are.
- That pasted text is ignored. That takes a terminal that marks a paste as one, as most do.
- That the board is hidden just when the window is under 80 by 24, that q still quits then, and that no key is kept for later. Random keys and resizes are played against a game that never got the hidden keys.

## What's checked as it runs
Arithmetic and indexes that aren't proved safe. The proofs say nothing of a call that fails such a check.

A field site's fairness is checked each time that it's made. The game draws puzzles from the site's number until one passes.

## The code
| In src/ | What it has |
|-|-|
| rock, slice, event | The ground, and what each event does to it |
| face, puzzle, cliffs | Matching, winning and the museum's cliffs |
| field, fairness, atlas | Making up a field site, judging it, and the sites' numbers |
| dig, app | The player's history, and the state of the game |
| fossil, clues, cuts | The fossil's journey, and what the mismatches reveal |
| dating | The proof that clues are right about ages |
| paint, scene, help, view, main | The screen and the keys |
