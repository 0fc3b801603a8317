# How the Fossil Got There

A puzzle for the terminal. A museum's fossil came from a cliff where older rock lies above younger. Put burial, tilting, faulting and erosion in order, and watch your own cliff form beside the real one, until they match cell for cell. There are eight cliffs, from three events to nine.

    stet build
    tmp/main

It needs a terminal of at least 80 by 24, and looks best with 256 colors. Nothing is saved when you quit.

| Key | What it does |
|-|-|
| 1 to 9 | Makes that event happen next, or moves it to the present |
| x, Backspace, Delete | Removes the present event, which is the one in brackets |
| < > | Moves the present event earlier or later |
| r | Clears the history |
| ← →, Home, End | Steps through time |
| Space | Replays the history, or stops the replay |
| f | Marks the fossil's trail |
| m | Picks out the cells that don't match |
| c | Shows the next clue to which layers cut across which |
| Esc | Puts the trail, the mismatches or the clue away |
| n p | Goes to the next or the previous cliff |
| ? q | Shows the help, or quits |

To see the first cliff solved, press 3, 2 and 1.

The clues have a limit, since the picture can't always tell whether a dike cut a bed, or the bed settled around its tip. If any visible row of a cliff has the dike, however narrow, with the same rock directly on both sides, no clue says that this cliff doesn't show the dike cutting that rock. A scarred cell counts as its rock. Such a clue is left out, under both c and m, even if the bed did only settle there.

## What's proved
- Laying sediment only adds cells on top, and leaves every cell that was there as it was.
- A fault leaves the same amount of each rock, and of fossil, as it found. Tilting and folding keep each column's cells and their order. Where these move the rock to is only tested.
- A history is judged a win exactly when the cliff that it builds matches the real one in every visible cell.
- Every cliff has a history of offered events that wins.
- A history holds only offered events, once each, and going to another time doesn't change it.
- The search for the fossil gives a cell that holds it, and comes up empty only if there's no fossil.
- What a clue is about, whether a fault's cut, a dike's cut or one rock laid on another, can be seen in the cliff that's said to show it, and nowhere in the other. For a dike, that means a row with the same rock directly on both sides.

## What's only tested
- The shapes that events make, and that replaying a history applies each in turn.
- What's said about the fossil's journey.
- That there's never a second fossil, and that what a clue says about ages is true of the history that made the cliff. slow/every_history.stet checks both on every possible history.
- That no clue is left out needlessly, the stricter test for saying that a dike does cut a rock, and the clues' words, order and marked cells.
- That each cliff's fossil lies above younger rock, and that each cliff can be won from the keyboard.
- Adding, removing and moving events, the keys, the animation and all that's drawn.

Arithmetic and indexes that aren't proved safe are checked as the program runs.

## The code
| In src/ | What it has |
|-|-|
| rock, slice, event | The ground, and what each event does to it |
| face, puzzle, cliffs | Matching, winning and the eight cliffs |
| dig, app | The player's history, and the state of the game |
| fossil, clues | The fossil's journey, and what the mismatches reveal |
| paint, scene, help, view, main | The screen and the keys |
