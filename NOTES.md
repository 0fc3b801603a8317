# Notes

## Open questions
- The spec speaks of one cliff, and then of "every cliff". The game has several, from easy to hard, and in each one the fossil lies above younger rock.
- The spec doesn't ask for saved games, so nothing is saved, and every cliff is open from the start.

## Rules that must always hold
1. New sediment never appears beneath existing rock, and never disturbs it.
2. A fault moves only rock that already exists. It makes none, and loses none.
3. Any history that matches the visible cliff cell for cell wins, and no other does.
4. Every cliff can be built from the events that I'm offered.
5. Stepping through time never changes my history, and stepping back shows just what was there before.
6. There's never more than one fossil, and the game tells me where it really is.
7. A clue never lies about either cliff.
