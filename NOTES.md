# Notes

## Open questions
None.

## Rules that must always hold
1. New sediment never appears beneath existing rock, and never disturbs it.
2. A fault moves only rock that already exists. It makes none, and loses none.
3. Any history that matches the finished real cliff in every visible cell wins, and no other does. Matching the peek doesn't win.
4. A site's number always gives the same cliff and the same offers, whatever I did before, and it can be won with those offers. A field site is always fair.
5. Only my edits change my histories. Stepping through time doesn't, and stepping back shows just what was there before. Typing a number, going to another site or peeking changes no history, no tick and not where I stand in any history.
6. There's never more than one fossil, and the game tells me where it really is. It never says that my fossil is buried when nothing lies above it.
7. What c and m tell me is true of the two cliffs on the screen, at every site. They never say that a cliff doesn't show something that I can see in it, such as a dike's cut in a rock that the dike came after and can be seen touching. What they say came later, the dike included, did come later in the history that made that cliff.
8. The peek shows just what the site's true history builds without its last event.
9. While I can't see the board because the window is too small, no key changes my game, and I can still quit.
10. I can see each rock's pattern, and every mark, however few colors my terminal has.

## Other rules
### The ground
- The ground goes on out of view, so rock and the fossil can leave the picture and come back.
- A bed is level on top, and has its full depth over the lowest ground in view. Higher ground may stay bare, and a shell that's left there never becomes a fossil.
- Each erosion cuts to its own fixed height, so it does nothing to lower ground. It can wear the fossil away, and a dike can melt it.
- A thrust that breaks the surface rides out over the ground, and leaves no overhang.
- The fossil has a cell of its own, which is never scarred or crossed out.

### What the game says
- A match that later events spoil is pointed out. While that or "Solved!" is shown, m and c stay on, though they pick out nothing.
- If the event that makes the fossil leaves no cell above it, it's reported as "set in a thin bed".
- The fossil's report, the mismatches and the clues are of the player's cliff at the present time, as it stands once the latest event's animation is over.
- For the advice, two layers meet where their cells share a side, even across a fault.
- A museum label ends with "(g: field sites)" once all eight are solved. A field site's always ends with "(n: next cliff)".

### Keys
- A key never waits for an animation. Editing or stepping stops a replay.
- A key goes by what's on the screen when it's read. Esc is read 50 ms after it's pressed, since it could be the start of another key.
- While the window is too small, q quits even if the help or g's question was open. Ctrl-C and Ctrl-Z work then too, and an animation or a replay runs on.

### Field sites
- A site is fair when its fossil is in view, under its own bed and above younger sediment. Every column shows some rock, with sky above it. Every bed, dike and scar of its true history can be seen, and its beds have no saw teeth.
- Leaving one event out of a site's true history doesn't win, and nor does pressing 1, 2, 3 and onward, at any point.
- No two sites have the same real cliff. Each grade has every kind of event, and at least 50 sequences of kinds. An event's key gives away neither its time nor whether it happened.
- Every site's true history has a thrust. A site offers one event at most of each kind but beds, and never buries its fossil in gravel.
- The riddle says how many events happened, and whether one on offer never did. The label names the creature and the rock that it was buried in, and is true whichever history won.
- The heading has the site's number and grade, its tick, and how many field sites are solved. The museum's cliffs aren't counted.

### The peek
- b turns it on or off at once. It never names the event or goes further back, and "one event ago (b)" takes the place of "@ is the fossil".
- Closing the help, cancelling g's question or entering no site's number doesn't turn it off. In the question b does nothing, and in the help it only closes the help.
- The warning of a match that later events spoil goes by the finished cliff. If the player's cliff matches the peek, m and c say so, and point to b.

### Going to a site
- n and p go round, from the last site of the museum or of the field to its first, and back.
- g takes up to four digits, and ignores a fifth. Backspace removes one, Enter goes, Esc cancels, q quits, and other plain keys do nothing.
- An entry that isn't 1 to 8 or 1000 to 3999, or has a leading zero, is cleared with "There's no such site." That stays until the next digit.
- An animation or a replay runs on behind the question. Going to a site stops it and puts the peek and the trail, the mismatches or the clue away, even if it's the same site.
- `--site` and `--answer` take just the numbers that g does. Anything else, both together or either one twice gives one line on standard error and status 2.
