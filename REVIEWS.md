# Reviews

## 2027-01-08, after the peek (327696e)
I found two bugs, both in the words of clues. I found no fault in the peek, and no panic, lost history or wrong win.

### What I tried
- In a real terminal: all eight museum cliffs with their labels, trails and peeks. The peek along with a win, m, c, a replay, the help, g's question, a small window and Ctrl-Z. Pasted text, non-ASCII digits, no color, a window of 500 by 200, and odd values for `--site` and `--answer`.
- 30,000 random keys, which took 18 s. Nine events, a peek and a clue at each hard site, which took 14 s. Each used 11 MB, and no text was cut.
- 540,000 histories near the true ones, at all 3,008 sites, each against both the finished cliff and the peek. I searched them for false clues and advice, losses that look like wins, and fossil reports that are too long. The counts below come from that search, and each example was seen in the built program at 80 by 24.

### Bugs
**1. A clue denies a dike's cut that's in plain sight, to a player who's right so far.**
- Input: `--site 2037`, then 5418, which are the first four events of the true history, and then c or m.
- It said: "Your cliff shows the dike cutting through the sand. The real one doesn't show that." That's the first clue.
- The real cliff's dike did cut that sand, and shows it. The bed (`.`) runs up to the dike, and goes on from its other side one row higher:

      =======##==========
      =======##..........
      .......##++++++++++
      .......##++++++++++

- Right answer: no clue denies that cut. Rule 7 of NOTES.md says that a clue "never tells me that a cliff doesn't show something that I can see in it". The one-row rule in README.md is kept, but it only says when a denial must be left out, and here it isn't enough for rule 7.
- The same happens where the fossil is beside the dike: `--site 2262`, 614572 and c denies the cut in the mud, though the real cliff has `-@##-`. So does `--site 2446`, 21756 and c, for the sand. Both begin the true history too.
- It happens during a peek too, as with `--site 2037`, b5418 and c. The search flagged the finished cliffs of 25 field sites, though not all are as plain as these.

**2. The advice says that layers meet in different places, when they meet in just the same ones.** This is minor.
- Input: `--site 3243`, then 4658371, and then c or m.
- It said: "The same layers meet in both cliffs, but not in the same places."
- Every cell has the same rock in both cliffs. The 16 that differ do so only in their scars.
- Right answer: advice that's true of the two cliffs, as rule 7 asks. This sends the player to look for a layer that's out of place, and there's none.
- A commoner case is `--site 1063`, 124 and c. Only the valley in the top bed is missing, and every place where two layers meet is the same. The search found one case or the other at 683 sites, with the peek on or off, including cliff 7 with 83619572.

### For the owner to decide
- **Without color, a loss can look just like a win.** A scar hides its cell's pattern, so only color shows its rock. With `NO_COLOR=1`, `--site 1665` and 21543 gives two identical pictures and "2 cells differ". m does cross out those two. The search found this at 19 sites. Should the rock under a scar count toward a win?
- **A winning cliff can be crossed out.** On cliff 1, b321m puts × on 153 cells, above "Solved!" and with no word on what × means. c then lights nothing.
- **A peek can be nearly useless.** At sites 2651 and 3803 it differs from the finished cliff in one cell, and at five more in two or three.
- **An unmarked paste is read as keys,** as README.md says. If the terminal doesn't mark pastes, an r in one clears the history, and there's no undo.
