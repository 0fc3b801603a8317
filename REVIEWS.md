# Reviews

## 2027-01-08, after the peek (327696e)
I found two bugs, both in the words of clues. I found no fault in the peek, and no panic, lost history or wrong win.

### What I tried
- In a real terminal: all eight museum cliffs with their labels, trails and peeks. The peek along with a win, m, c, a replay, the help, g's question, a small window and Ctrl-Z. Pasted text, non-ASCII digits, no color, a window of 500 by 200, and odd values for `--site` and `--answer`.
- 30,000 random keys, which took 18 s. Nine events, a peek and a clue at each hard site, which took 14 s. Each used 11 MB, and no text was cut.
- 540,000 histories near the true ones, at all 3,008 sites, each against both the finished cliff and the peek. I searched them for false clues and advice, losses that look like wins, and fossil reports that are too long. The counts below come from that search, and each example was seen in the built program at 80 by 24.

### Bugs
**1. A clue denies a dike's cut that's in plain sight, to a player who's right so far.**
- Input: `--site 2037`, then 5418, which are the first four events of the true history, and then c or m.
- It said: "Your cliff shows the dike cutting through the sand. The real one doesn't show that." That's the first clue.
- The real cliff's dike did cut that sand, and shows it. The bed (`.`) runs up to the dike, and goes on from its other side one row higher:

      =======##==========
      =======##..........
      .......##++++++++++
      .......##++++++++++

- Right answer: no clue denies that cut. Rule 7 of NOTES.md says that a clue "never tells me that a cliff doesn't show something that I can see in it". The one-row rule in README.md is kept, but it only says when a denial must be left out, and here it isn't enough for rule 7.
- The same happens where the fossil is beside the dike: `--site 2262`, 614572 and c denies the cut in the mud, though the real cliff has `-@##-`. So does `--site 2446`, 21756 and c, for the sand. Both begin the true history too.
- It happens during a peek too, as with `--site 2037`, b5418 and c. The search flagged the finished cliffs of 25 field sites, though not all are as plain as these.

**2. The advice says that layers meet in different places, when they meet in just the same ones.** This is minor.
- Input: `--site 3243`, then 4658371, and then c or m.
- It said: "The same layers meet in both cliffs, but not in the same places."
- Every cell has the same rock in both cliffs. The 16 that differ do so only in their scars.
- Right answer: advice that's true of the two cliffs, as rule 7 asks. This sends the player to look for a layer that's out of place, and there's none.
- A commoner case is `--site 1063`, 124 and c. Only the valley in the top bed is missing, and every place where two layers meet is the same. The search found one case or the other at 683 sites, with the peek on or off, including cliff 7 with 83619572.

### For the owner to decide
- **Without color, a loss can look just like a win.** A scar hides its cell's pattern, so only color shows its rock. With `NO_COLOR=1`, `--site 1665` and 21543 gives two identical pictures and "2 cells differ". m does cross out those two. The search found this at 19 sites. Should the rock under a scar count toward a win?
- **A winning cliff can be crossed out.** On cliff 1, b321m puts × on 153 cells, above "Solved!" and with no word on what × means. c then lights nothing.
- **A peek can be nearly useless.** At sites 2651 and 3803 it differs from the finished cliff in one cell, and at five more in two or three.
- **An unmarked paste is read as keys,** as README.md says. If the terminal doesn't mark pastes, an r in one clears the history, and there's no undo.

## 2027-01-08, a second look (b0742c3)
I found one more bug, on terminals with few colors, and no panic, lost history or wrong win. The two bugs above are still there.

### What I tried
- Terminals with 8 and 16 colors, and other terminals' codes for the keys. Mouse clicks, windows down to 1 by 1, and resizing while suspended. Four signals and a hang-up during a replay, and redirected input or output.
- Marked pastes of up to 20 MB, ones that stall for 6 s, and ones with Esc or Ctrl-C inside. All were ignored.
- Going round all 3,000 field sites with n in one game. No key took over 50 ms, and it used 12 MB.
- 4,200 random histories, at random sites and times, in the built program. Both pictures, the trail, the count and the fossil's depth agreed with a model that I wrote.
- In such a model, every history of all 3,008 sites, to find those that win or match the peek. Beds that are truly younger than the fossil are younger in every win. I also searched the real cliffs for a fault's cut that's in plain sight but could be denied, and found none. The counts below come from the model, and each example was seen in the built program.

### Bugs
**1. With 8 colors, different rocks look just the same, so a cliff can't be read.**
- Input: `--site 2` with `TERM=screen`, in tmux on a terminal with `TERM=linux`, which has 8 colors.
- Granite and clay both reached the terminal as red on red, and sand and lime both as yellow on yellow. So their patterns vanish, and the four rocks of Heron Gorge are two plain colors. Its riddle says to read the beds from the bottom up.
- The Linux console should show the same without tmux. With `TERM=linux` the game sends 31;101 for both of the first pair and 33;103 for both of the second, and console_codes(4) says that 101 and 103 are the same as 41 and 43 there. I read the color codes, and had no such console to look at.
- With 16 colors (`TERM=xterm`, `--site 7`), gravel is green on green. It can be told from the other rocks, but its pattern is gone.
- Right answer: each rock's pattern can be seen, as it can with 256 colors or with `NO_COLOR=1`. The puzzle is to study the cross section, and README.md says only that the game "looks best" with 256 colors.

### For the owner to decide
- **Matching the peek can be a dead end.** At `--site 2111`, b24573 says "every cell matches". But the true last event, 6, then leaves 2 cells that differ from the finished cliff, and no other event wins either. The two cliffs differed out of view, and the thrust brings that in. This can happen at 15 sites, such as 3726 with b1234756 and then 8. Should README.md warn of it?
- **The trail can skip a number.** If the fossil comes back to a place, only the later number is shown. `--site 2211`, 5734168 and f shows 2 and 3, and no 1. The fossil comes back to a place in 13 true histories.
- **Some sites can be won with fewer events than the riddle gives.** At 2560, "6 events happened", and 17426 wins. Nine sites have such a win. NOTES.md only rules out leaving an event out while keeping the order.
- **Cliff 7 can be won against its label.** 836941572 lays the sand and then folds it, and gets "Its sea floor sagged and filled with sand". So the riddle's "Which of them were there to be bent?" has two answers. The cells do match, and NOTES.md promises a label that's true of every win only at the field sites.
- **Backspace does nothing on a terminal that sends it as Ctrl-H,** as a VT100 does. On the board x will do, but in g's question a digit can't be taken back.
