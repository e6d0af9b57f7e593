# The Best Blue

The Best Blue is a game for the browser, made of HTML and SVG. You are a town's color seller. You buy rough lapis, grind it, wash the blue out of it, and blend that blue to order for the chapel's painters. Their wall fills with pictures in the very blues that you sell.

The aim is to fill the chapel's fourteen orders, and retire with as many soldi in your purse as you can. The prior, who has charge of the chapel, wants it done by the feast on day 80, and will reward or fine you.

Stone and pigment are weighed in grains. Every blue has a *depth*, from pale to dark, and a *purity*, from gray to blue, and both run from 0 to 100.

## Start it, and make a first sale

The game is written in Stet, whose pages are experimental, and needs Node 22.15 or later. Run this in the project's folder:

    stet run

Open http://127.0.0.1:8080 to play. Stones are drawn at random, so to get the game that's shown below, open that address in a private window, and enter this in the browser's console. In an ordinary window it would replace your saved game.

    localStorage.setItem("shop", '{"seed":1}'); location.reload()

1. It's day 1, and you have 60 soldi. Under the second stone, press **Buy for 22 soldi**.
2. Press **Turn the pestle** five times, and then **Stop and knead**.
3. Press **Wash the dough**. Your shelf now has a jar of 43 grains, of depth 67 and purity 72.
4. Choose the card **Robe for The Good Shepherd**, which asks for 25 grains, depth 50+ and purity 48+.
5. Drag the jar's slider to its end, which is 25 grains. The gold ring on the chart is inside the order's frame, and gets a ✓.
6. Press **Sell for 44 soldi**, and then **Take the money**. Fra Bartolo pays his fee of 40 and a tip of 4, so you have 82 soldi on day 4.

From there, wash more jars in the Workshop, and blend several of them for one order. Spend your earnings on sieves and better stone in the Outfitter tab, since the later orders need both. The Ledger shows where every grain has gone, and the Chapel tab has your pictures and the New game button.

## The rules

An item that ends in *(Proved)* is proved in full, within [the limits below](#what-is-proved-and-what-is-only-tested). The rest are only tested.

### Days and moves

- A trip to market takes two days, whether you buy a stone or wait for others. A washing takes one day, and nothing else takes any. *(Proved)*
- A move that's refused changes nothing. No move alters a stone's entry in the ledger, or a blue that has been sold. *(Proved)*

### Stones and tools

- The stall shows only a stone's outside, on which fewer white veins promise more blue.
- A dearer source's typical stone is richer in blue, and deeper. A stone's outside is within 11 points of that richness and 8 of that depth, and its inside is within 9 and 4 of its outside. *(Proved)*
- The stall always has a free stone, for an empty purse. It has Venetian or Badakhshan stone if, and only if, you've bought that trade. *(Proved)*
- Each tool is sold once. The sieves are sold in turn, and the caravan only after the letter to Venice. *(Proved)*

### Grinding and washing

- You can grind a stone one turn at a time, until it's kneaded into a dough or has had ten turns. A turn never frees less pigment or deepens the color, and in the end grinding pales it. *(Proved)*
- You can't foresee the turn at which it begins to pale. Robes want a deep blue, and day skies a pale one.
- A powder is kneaded through the finest sieve that you own. A finer sieve never grays a jar, and it makes the first washing purer if the stone is at most 90% blue. *(Proved)*
- A dough can be washed up to five times. Each washing puts one jar on the shelf, with the dough's next yield, and is less pure than every earlier one. *(Proved)*
- A dough has to be washed once before you can throw it out, unless it hasn't a grain to give.
- **No grain is lost or made up.** The stone that you choose stays on the bench until it's entered in the ledger, where its pigment and waste add up to its weight. Every grain ever bought is in the chapel, in the town, on the shelf, at the apothecary's, on the bench or in the waste. *(Proved)*

### The shelf and the apothecary

- The shelf never has more than ten jars, an empty jar, or two with the same number. *(Proved)*
- Click a jar on the shelf to sell it to the apothecary.
- Until the chapel is finished, no jar goes to him without a yes. *(Proved)*

### Orders

- The three earliest unfilled orders are open. None is filled twice, and the game ends when all are filled, and no sooner. *(Proved)*
- **A blend's purity is the weighted average of its ingredients,** and so is its depth. It's never purer than the best of them, or grayer than the worst. Its reading is that average, rounded down to a tenth. *(Proved)*
- **A painter takes a blend if, and only if, the order is open and the blend has its weight, depth and purity.** That's judged on the exact averages. *(Proved)*
- Each painter sees differences in steps of a certain size. A sky's depth may be off by one step either way, so a sharp eye allows less leeway. No eye excuses a blend that falls short.
- A sale pays at least the order's fee. It adds a tip if, and only if, the blend is better by a step that its painter can see. For a sky, only purity counts. *(Proved)*
- The tip is a twentieth of the fee, rounded down, for each step.
- In a sale, each jar loses just the grains that went into the blend, and keeps its depth and purity. What's left stays on the shelf, unless that sale finishes the chapel. *(Proved)*

### Blending

- Blends are made to order, and don't go back on the shelf. That keeps every grain whole and every average exact.
- Once a blend has the order's weight, more of one jar pushes out the jar that was touched longest ago. Easing off brings back what the slider has just pushed out, and the other jars never gain more than it gives up. That's forgotten once you set another slider, or the blend loses grains to a sale.
- A blend that's set aside reserves nothing, so it shrinks if its jars go to another order or to the apothecary. It keeps what it showed of each jar when you last set a slider, as far as that jar still holds it, and nothing makes up the loss. *(Proved)*
- The ring's ✓ goes by the exact depth and purity, whatever the weight. The blending chart stretches around a small frame and squeezes the rest, so its scale isn't always even. The workshop's charts keep an even scale, and show the town's frames dashed.

### When an order is out of reach

- The blending room gives a hint that says so, and what to do about it. Four hints are for jars that hold too little, or whose every blend is too pale, too deep or too gray.
- If none of those applies, a fifth says that the jars can give the depth or the purity, but not both at once. It advises a pure blue ground paler if the blends that are pure enough are too deep, and a pure blue from a deeper stone if they're too pale.
- An order is never called out of reach if some blend would fill it. The fault that the hint names is in every blend of the right weight, or for the fifth hint, in every one that's pure enough. *(Proved)*
- An order that no blend would fill, even with split grains, is always called out of reach. The search for the hint always ends. *(Proved)*
- There's no hint if only the need for whole grains stands in the way, as when an order would take exactly 7½ grains of one jar.

### Commissions from the town

The town offers extra work, which pays for middling blue, but only if it's on time. An offer that you accept is a promise.

- A sale brings an offer if, and only if, it completes a picture and leaves the chapel unfinished. It's for the next of the town's seven works, and no work is offered twice. *(Proved)*
- A picture is complete when all its orders are filled, so a game has seven offers. Each is a sky or a robe, for any of the five painters. They differ between games, but a game's first offer is the same whichever picture brings it, and so on to its seventh. They're drawn apart from the stall's stones, and reloading doesn't change them.
- An offer is for 100 to 200 grains, of depth 35 to 70 and purity 35 to 65. Its fee is grains × (depth + purity) ÷ 100, rounded down, and it's due eight days after it's made. Its terms never change. *(Proved)*
- An offer appears after the picture is unveiled, and again after a reload. You may put it aside and try blends, and then answer from its card. If you decline it, it's gone for good.
- An offer can't be answered after its day, once it's accepted, or once the chapel is finished. One that you don't accept costs nothing. *(Proved)*
- Accepting pays an advance of a third of the fee, rounded down. You can deliver up to and on the due day, which pays the rest of the fee, and tips on the whole fee for four steps at most. A commission is judged and hinted at as an order is, and takes its grains from the jars in the same way. *(Proved)*
- A delivered work shows in the Chapel tab, under the wall, and the ledger counts its grains as the town's.
- **A promise ends exactly once.** If it isn't delivered, it's broken when its due day has passed or the chapel is finished, and you owe one forfeit, of twice its advance. *(Proved)*
- No promise is broken without a yes, and the list of those that a move would break is exact. *(Proved)*
- The question names each forfeit. A move goes ahead if it breaks no promise, or once you agree. What you owe shows beside the purse until the end.
- The shop never refuses a stone, a washing or a sale because of a promise or a debt. *(Proved)*

### The close of the shop

The sale that finishes the chapel also closes the shop, in these steps.

1. Whatever is on the bench is thrown out, even a stone that was never washed. It fetches nothing, and the ledger enters it as waste. *(Proved)*
2. The apothecary buys every jar that's left, including any that the last blend only partly used. He pays for each exactly once, at the price that it would fetch by hand, and the shop records just those jars, their grains and that sum. His money counts toward your fortune and your debts, as the last painter's does. *(Proved)*
3. If you're early, the prior adds 10 soldi for each day left before the feast. Day 80 itself earns nothing.
4. If you're late, the prior fines you 50 soldi for each day after day 80. The fine is taken once, and not before now. If your purse holds less, he takes it all. *(Proved)*
5. The town takes the forfeits that you owe, once, as far as your purse goes. No money stays in the purse while the prior or the town goes short, and a player who broke no promise pays the town nothing. *(Proved)*
6. What's left is your score, and decides your title. The better titles begin at 2,000, 2,500 and 3,000 soldi.

After that, no move changes the purse, the day or the shelf. *(Proved)*

Clearing out the shop needs no yes, but the blending room warns of it while you blend the one chapel order that remains, whichever that is. It says that the apothecary will buy what's left. Beside the Sell button, it says that what's on the bench will be thrown out and fetch nothing, if that's a stone, a powder or a dough with blue left to give. It says neither for a commission.

Up to day 80, the Chapel tab names the fine beside the reward. From day 81 until it's taken, the fine so far shows beside the day in every room.

The ending opens with its heading in view, and as much of the rest as fits. If you were fined, it gives the days late and what the prior took. If the game had an offer, it gives the promises kept and broken, and what the town took. If any jar was left, it gives the jars and grains that the apothecary bought at the close, and what he paid.

### Saved games

- The game is saved in the browser after each move, and so is the unsold blend for each order and commission.
- A saved game is replaced by a new one only after a yes, unless the save can't be read. *(Proved)*
- Several tabs can play one game, and a yes is for things as they stood when you were asked. So a new game, or a move that breaks a promise, is off if another tab moves first. The apothecary's deal is off if another tab draws on that jar or finishes the game.
- A save is refused if its grains don't add up, if a sale or a delivery in it falls short or is repeated, or if a commission is out of range or comes before its picture. So is one whose shelf breaks the rule above. The page then says so, and starts a new game, with no way back to the old one.
- A save needn't resist editing by hand, so the rest of it is taken on trust. That's the purse, the day, the tools, the prices paid, the fine and forfeits taken, what the apothecary bought at the close, a commission's day and exact terms, and the quality of the stones and jars.
- Games and blends that earlier versions saved still load, and an old blend shrinks as a new one does. An unfinished game comes under today's rules, but gets offers only for the pictures that it has yet to complete. With three pictures done, those are the fourth to the seventh.
- A game that was finished before there was a fine, commissions or a clearing out stays as it was. It keeps its fortune, its jars and its bench, and its ending says nothing of the later rules.

### Small screens

- In any window from 320 × 256 up, and with 24 px text from 360 × 640 up, every order and commission can be blended and sold by finger alone, with no sideways scrolling. Each slider is at least 100 px wide, and has a pixel for each grain that a jar can hold.
- The focused control stays in view, and so do the chart and the readings while you slide. In a window that's both narrow and short the chart scrolls away, and in the very shortest so do the readings.
- A swipe that scrolls the page leaves the blend as it was, even if it starts on a slider. So what a finger sets shows at once, but is only kept when the finger lifts.

## What is proved, and what is only tested

    stet prove    # proves the claims
    stet test     # runs the tests, some of them in Chromium

**A proved rule** holds for every game and every move, within these limits.

- The proofs are about the game's rules, and not the page. Nor would they cover new code that wrote over the save without making a move.
- The three rules that need a yes are the exception. What's proved is that you said yes to some dialog, and that rests on Stet's experimental model of a page.
- They're about moves that run to their end. They don't rule out an error that stops one, such as an overflow from huge numbers written into a save by hand.
- They take the code's own numbers as given. Those are its tables of orders, stones and prices, the apothecary's rate, and the ten jars, ten turns and two days.

**A tested rule** has only been tried on examples. That goes for the unmarked rules above, and for these.

- The page shows the right things, such as the terms on each card, and the jar or promises that a dialog names. Each sky and robe has the color of its blend's reading, as nearly as a screen can show it.
- Each control is enabled when it should be, and makes the right move with the right stone, jar, order or commission.
- The amounts are right: what you start with, what a stone yields, the prices, and the count of steps that a painter sees.
- The game can be won. A simple player finishes it on generated seeds, with and without commissions, and plays one whole game through the page.

The tests compare every order's hints with a search of all the blends of three jars, and with a slow search of up to ten. They emulate fingers in Chromium. They can't enlarge the browser's text, so they try a window of two thirds the size instead.

Two things are neither proved nor tested. If the browser crashes, the last minute's moves may be lost. The page is light even in dark mode, since blues are judged by eye.

## The code

Everything is in site/src. rules/ has the game and its claims, with no vars or views. rules/shop.stet has the state of a game, and its moves are in rules/shop/. The lemmas about the hints are in rules/proofs/ and rules/split.stet. game.stet and place.stet hold the page's state, rooms/ has the screens, and art/ has the drawings.

Tests lie beside the file that they test, except for saves.tests and small_windows.tests, which span several. They share the games in helpers.tests and the steps in page_helpers.tests. Earlier versions wrote the files in old_saves/, so never regenerate those.

The page uses Stet's look, tabs, dialogs, toasts, data table and zoomable picture. It leaves out tooltips, since each explanation is printed where a finger can read it too. It leaves out shortcuts, since the button that's pressed over and over already takes the focus, and the range slider, which has two thumbs where a jar needs one.
