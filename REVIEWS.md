# Reviews

## 2027-01-08, of 0d33220

I found one small bug, and none in the money, the grains or a painter's judgment. A jar is given as (grains, depth, purity).

### Bug: a blend that's set aside refills itself from a jar that was left at 0

**Input.** In a new game, have jars 1 to 3 of (43, 67, 72), (36, 61, 60) and (29, 54, 47). To get those, store `{"seed":1}` under `shop` in local storage, buy the second stone, turn the pestle five times, knead, and wash three times.

1. Open the robe for The Good Shepherd. Drag jar 1's slider to its end, and then jar 2's. The blend reads 0, 25 and 0.
2. Open that picture's sky. Drag jar 3's slider to its end, and then jar 2's, for 0, 36 and 14. Sell it, which empties jar 2, and take the money.

**Right answer.** The robe's blend is empty, and "It's 25 grains short." README.md says that a blend that's set aside "shrinks if its jars go to another order". That's what happens if jar 1's slider is left alone in step 1, though the blend that's set aside reads just the same.

**What it did.** The robe's blend has 25 grains of jar 1, reads depth 67.0 and purity 72.0, and is ready to "Sell for 44 soldi". A reload keeps it, and one click takes the player's best jar from 43 grains to 18. It's small because the sliders show the new blend before it's sold, but nothing says that it has changed. It happens too when the other sale only partly empties the jar.

### For the owner to decide

- **Should the last sale warn about the bench?** It's thrown out as the ticket asks, but neither the blending room nor the ending says so. With an unwashed Badakhshan dough on the bench, I retired on day 70 with 2,927. Washing it three times first gave 3,181, and the top title.
- **An order can still be impossible with no hint,** as you allowed. For the sky of The Flight into Egypt, with (90, 80, 90) and (90, 40, 50), 31 grains of the first are too gray and 32 too deep. It costs only some sliding.

### What I tried

All of it was on the served page, in Chromium.

- Twelve whole games with reloads, ending from day 52 to day 98, with promises kept, broken and declined. A separate count agreed on the purse and the day at every step, on each question about a forfeit, and on the final ledger.
- Endings in which the fine or the forfeits empty the purse, and a new game after an ending.
- Double clicks and taps where one control replaces another, Enter held down, and sliders moved by mouse, finger and keys, at desktop and phone sizes.
- Two tabs making the last sale at once, a new game begun during another tab's unveiling, and a tab that was frozen or came back by Back.
- The four old saves, one cut short, one with a purse of 2^53 − 1, and storage that filled up and was then freed.

In a scratch copy, I planted three slips that left all 204 claims proved, though README.md called their rules proved. Tests caught each one, and the committed code has none of them.

- `Deal.standing` keeps a declined offer on offer, so that it can be answered again.
- `warnings.outcome` refuses every purchase of stone, washing and sale while a forfeit is owed.
- `game.attempt` passes on the game as it is after the yes, and not as it was when the question was put.

## 2027-01-08, a second look, of 51fb732

I found two bugs, both in how the page fits a small window, and none in the money, the grains or a painter's judgment. The code hasn't changed since the review above, so its bug is still open.

### Bug: the sliders vanish in a small, wide window, or with large text on a phone

**Input.** Have jars 1 to 3 as in the review above, and open the robe for The Good Shepherd in one of these windows. Try to take 25 grains of jar 2 by finger or mouse.

| Window | Like | Slider's width | Grains that I could set |
|-|-|-|-|
| 360 × 340 | a phone's split screen | 0 px | only 0 |
| 390 × 380 | the same | 5 px | only 0 |
| 412 × 390 | the same | 19 px | 0, 10 and 25 |
| 360 × 640, font size 24 px | a phone with large text | 0 px | only 0 |
| 390 × 844, font size 24 px | the same | 11 px | only 0 |
| 320 × 256 | 1280 × 1024, zoomed to 400% | 0 px | only 0 |

**Right answer.** Each jar has a slider that can be moved, as at 390 × 664, where I could set every amount from 0 to 25. The sliders are the only way to blend, and README.md says that the page fits a phone.

**What it did.** The room says "Slide in grains", but draws no slider, or only its knob or part of it. Where the table says "only 0", no tap or drag moved it, so no order can be filled in that window without a keyboard. Keys still work.

### Bug: the ending opens with the fortune and the title out of sight

**Input.** At 390 × 664, have only the Madonna's robe left, and ten jars, of which the last two are (55, 90, 95) and (60, 94, 96). Open the order, scroll just far enough to reach those two, and tap each slider's right end. Sell, and take the money.

**Right answer.** The ending is in view: "The chapel is finished", the fortune and the title, and what the prior and the apothecary paid. It's the game's score, and the ticket asks that the ending tell of the apothecary.

**What it did.** The page stays 411 px down, and shows the lower half of the wall and the list of blues. The whole ending is above the window, as are the purse and the tabs, and nothing in view says that the game is over. With six jars the fortune and the title are already out of sight, and with ten they are at 390 × 844 and on a laptop at 1366 × 650 too. It's small, since scrolling up finds them.

### For the owner to decide

- **Should scrolling past the sliders change the blend?** At 390 × 664, with 25 grains of jar 2 in that same robe, I swiped straight up from the middle of jar 1's slider. The page scrolled, and the blend became 12 of jar 1 and 13 of jar 2, still ready to sell. The browser's own slider does that, but here the sliders cross the middle of the screen, and the third is already out of reach without scrolling.
- **Should the save outlast a browser crash?** README.md says that it's saved after each move. I made ten moves in 20 seconds, from day 3 to day 23, and killed Chromium. It came back on day 3, with no notice. Closing it in the usual way lost nothing. `stet doc storage -v` gives this as a limit of the usual storage.
- **Should there be a way back to an unreadable save?** As README.md says, it's replaced without a yes. The first move does that, and takes the warning away. The old text is kept under `shop.unread`, but the page never says so. I could only get there by damaging the save.

### What I tried

All of it was in Chromium, on the site that `stet build` makes, with phones emulated.

- 210 random shelves of up to three jars, across all fourteen orders. After each of 1,666 slider moves, the readings, the ring's ✓, the Sell button and its price agreed with a separate count, and so did 82 sales. A search of every blend found that a hint showed just when no blend would do.
- A tab left open on the version from before commissions, moving after the new one had accepted or delivered one. It was stopped from saving, and nothing was lost.
- Storage that's denied, or cleared during a game. Reloading before the first move of the first game draws a new stall, which does no harm.
- A ledger of 151 stones, scrolled to its end at three sizes, and sorted.
- Dark mode, forced colors, large text, and windows from 280 px wide, with the dialogs. The tabs by arrow keys, Escape through an unveiling and its offer, and a slider dragged away and back.

## Since then

The ticket "Five faults in blending and at the close" fixed the three bugs above, and the swipe that changed a blend, and added the warning about the bench. The owner settled the other questions with no change to the game.
