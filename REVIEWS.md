# Reviews

## 2027-01-08, of 0d33220

I found one small bug, and none in the money, the grains or a painter's judgment. A jar is given as (grains, depth, purity).

### Bug: a blend that's set aside refills itself from a jar that was left at 0

**Input.** In a new game, have jars 1 to 3 of (43, 67, 72), (36, 61, 60) and (29, 54, 47). To get those, store `{"seed":1}` under `shop` in local storage, buy the second stone, turn the pestle five times, knead, and wash three times.

1. Open the robe for The Good Shepherd. Drag jar 1's slider to its end, and then jar 2's. The blend reads 0, 25 and 0.
2. Open that picture's sky. Drag jar 3's slider to its end, and then jar 2's, for 0, 36 and 14. Sell it, which empties jar 2, and take the money.

**Right answer.** The robe's blend is empty, and "It's 25 grains short." README.md says that a blend that's set aside "shrinks if its jars go to another order". That's what happens if jar 1's slider is left alone in step 1, though the blend that's set aside reads just the same.

**What it did.** The robe's blend has 25 grains of jar 1, reads depth 67.0 and purity 72.0, and is ready to "Sell for 44 soldi". A reload keeps it, and one click takes the player's best jar from 43 grains to 18. It's small because the sliders show the new blend before it's sold, but nothing says that it has changed. It happens too when the other sale only partly empties the jar.

### For the owner to decide

- **Should the last sale warn about the bench?** It's thrown out as the ticket asks, but neither the blending room nor the ending says so. With an unwashed Badakhshan dough on the bench, I retired on day 70 with 2,927. Washing it three times first gave 3,181, and the top title.
- **An order can still be impossible with no hint,** as you allowed. For the sky of The Flight into Egypt, with (90, 80, 90) and (90, 40, 50), 31 grains of the first are too gray and 32 too deep. It costs only some sliding.

### What I tried

All of it was on the served page, in Chromium.

- Twelve whole games with reloads, ending from day 52 to day 98, with promises kept, broken and declined. A separate count agreed on the purse and the day at every step, on each question about a forfeit, and on the final ledger.
- Endings in which the fine or the forfeits empty the purse, and a new game after an ending.
- Double clicks and taps where one control replaces another, Enter held down, and sliders moved by mouse, finger and keys, at desktop and phone sizes.
- Two tabs making the last sale at once, a new game begun during another tab's unveiling, and a tab that was frozen or came back by Back.
- The four old saves, one cut short, one with a purse of 2^53 − 1, and storage that filled up and was then freed.

In a scratch copy, I planted three slips that left all 204 claims proved, though README.md called their rules proved. Tests caught each one, and the committed code has none of them.

- `Deal.standing` keeps a declined offer on offer, so that it can be answered again.
- `warnings.outcome` refuses every purchase of stone, washing and sale while a forfeit is owed.
- `game.attempt` passes on the game as it is after the yes, and not as it was when the question was put.
