# Notes

## Open questions
None.

## Rules that must always hold
1. New sediment never appears beneath existing rock, and never disturbs it.
2. A fault moves only rock that already exists. It makes none, and loses none.
3. Any history that matches the finished real cliff in every visible cell wins, and no other does. Matching the peek doesn't win.
4. Every cliff can be built from the events that I'm offered.
5. Stepping through time never changes my history, and stepping back shows just what was there before.
6. There's never more than one fossil, and the game tells me where it really is.
7. A clue never lies about either cliff. It never tells me that a cliff doesn't show something that I can see in it, such as a dike's cut in a rock that the dike came after and can be seen touching.
8. What a clue says about which came later is true of the history that made that cliff. Like rule 7, this holds at a field site as in the museum, the dike included.
9. While I can't see the board because the window is too small, no key changes my game, and I can still quit.
10. The game never tells me that my fossil is buried when nothing lies above it.
11. A site's number always gives the same fair cliff and the same offers, whatever I did before, and it can be won with those offers.
12. Typing a number, or going to another site, never changes any of my histories or ticks.
13. The peek shows just what the site's true history builds without its last event.
14. Turning the peek on or off never changes any of my histories, or where I stand in them.
15. I can see each rock's pattern, and every mark, however few colors my terminal has.
16. What c and m tell me is true of the two cliffs on the screen.

## Other rules
- In each cliff, the fossil lies above younger rock.
- Every cliff is open from the start.
- Every history starts from two rows of level granite. An offered event can be used once or left out, and some cliffs offer one that never happened.
- Two cells match if they have the same rock and the same fault scar, or are both empty. The fossil has a cell of its own, which is never scarred or crossed out.
- The whole history is judged, wherever the player stands in it. A match that later events spoil is pointed out, but doesn't win.
- A cliff keeps its history, its present time and its tick until the program ends, even if the history is changed after a win.
- A bed is level on top, and has its full depth over the lowest ground in view. Higher ground may stay bare, and a shell that's left there never becomes a fossil.
- If the event that makes the fossil leaves no cell above it, it's reported as "set in a thin bed", and otherwise as "buried". The report is of the finished event, even while that's being animated.
- Each erosion cuts to its own fixed height, so it does nothing to lower ground. It can wear the fossil away, and a dike can melt it.
- Tilts and folds move columns straight up and down. A thrust that breaks the surface rides out over the ground, and leaves no overhang.
- The ground goes on out of view, so rock and the fossil can leave the picture and come back.
- Mismatches and clues compare the real cliff, or the peek while that's on, with the player's at the present time, as it stands once the latest event's animation is over. What a clue says comes only from what's visible in the two.
- A cliff's history may decide that a clue is left out. A bed that a fault or a dike cut can look just like one that settled against it, and only the first stops a clue from denying the cut.
- Where there's no clue, and every cell that differs has the same scar in both cliffs, c and m name the rock that it hides in each, with or without color. They take the leftmost such cell, and the lowest of those.
- Where other cliffs differ but there's no clue, c and m say so if the same layers meet in both, and otherwise tell the player to compare which touch. Two layers meet where their cells share a side, even across a fault.
- A key never waits for an animation. Editing or stepping stops a replay.
- While the window is too small, q quits even if the help or g's question was open, and Ctrl-C and Ctrl-Z work as usual. No other key is obeyed or kept for later, but an animation or a replay runs on.
- A key goes by what's on the screen when it's read. Esc is read 50 ms after it's pressed, since it could be the start of another key.
- A clue says that a dike cuts a rock only where the dike has its full width and is seen to go on upward, since a younger bed can look the same at its tip. It takes less to stop a clue from denying the cut, as README.md says.
- A clue says that a fault cuts a rock only where a scarred cell is of that rock, or lies right on it. It takes less to stop a clue from denying the cut, as README.md says. A scarred cell slid there, so it isn't seen as laid on the one below.

### Field sites
- Sites 1000 to 1999 are easy: 4 or 5 events happened, and no other is offered. Sites 2000 to 2999 are medium, with 6 or 7, and 3000 to 3999 are hard, with 8. Those two grades also offer one that never happened.
- A site is fair. Its fossil is in view, under its own bed and above younger sediment. Every column shows some rock, with sky above it. Every bed, dike and scar of its true history can be seen, and its beds have no saw teeth.
- Leaving one event out of a site's true history doesn't win, and nor does pressing 1, 2, 3 and onward, at any point.
- No two sites have the same real cliff. Each grade has every kind of event, and at least 50 sequences of kinds. An event's key gives away neither its time nor whether it happened.
- Every site's true history has a thrust. A site offers one event at most of each kind but beds, and never buries its fossil in gravel.
- The riddle says how many events happened, and whether one on offer never did. The label names the creature and the rock that it was buried in, and is true whichever history won.
- The heading has the site's number and grade, its tick, and how many field sites are solved. The museum's cliffs aren't counted.
- n and p go round the field sites, or round the museum, and never from one to the other.
- A museum label ends with "(g: field sites)" once all eight are solved. A field site's always ends with "(n: next cliff)".

### The peek
- b turns it on or off at once. It never names the event or goes further back, and "one event ago (b)" takes the place of "@ is the fossil".
- It stays on through edits, steps and replays, and b stops no animation or replay.
- Esc on the board turns it off, and so does going to a site. Closing the help, cancelling g's question or entering no site's number doesn't. In the question b does nothing, and in the help it only closes the help.
- The count of cells that differ compares the two pictures. "Solved!", the tick and the warning of a match that later events spoil go by the finished cliff, just as with the peek off. While one of those two messages is shown, c lights no clue, and m fades and crosses out nothing, though it stays on.
- If the player's cliff matches the peek, m and c say so, and point to b.

### Going to a site
- g takes up to four digits, and ignores a fifth. Backspace removes one, Enter goes, Esc cancels, q quits, and other plain keys do nothing.
- An entry that isn't 1 to 8 or 1000 to 3999, or has a leading zero, is cleared with "There's no such site." That stays until the next digit.
- An animation or a replay runs on behind the question. Going to a site stops it and puts the peek and the trail, the mismatches or the clue away, even if it's the same site.
- `--site` and `--answer` take just the numbers that g does. Anything else, both together or either one twice gives one line on standard error and status 2.
