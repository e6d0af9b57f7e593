# The Best Blue

A game for the browser, in HTML and SVG. You are a color seller who turns rough lapis into ultramarine, and the town's chapel fills with pictures in the very blues that you sell. It's written in Stet, whose pages are experimental.

    stet run      # serves the page, and needs Node 22.15 or later
    stet test     # runs the tests, some of them in Chromium
    stet prove    # proves the claims

## How to play

1. **Buy a stone** by its outside. Fewer white veins promise more blue.
2. **Grind it.** Each turn frees more pigment, and at a point that you can't foresee it begins to pale. Robes want a deep blue, and day skies a pale one.
3. **Wash it,** up to five times. Each washing takes a day, and fills a grayer jar than the last. A dough has to be washed once before you can throw it out, unless it hasn't a grain to give.
4. **Choose an order, and blend** your jars until the gold ring is inside the order's frame, where it gets a ✓. A painter with a sharp eye allows less leeway in a sky, but tips for smaller improvements.
5. **Spend** on sieves and better stone at the outfitter's.
6. **Weigh the town's offers.** They pay for middling blue, but only if it's on time.

The game ends when all fourteen orders are filled, and your purse is your score. The shelf holds ten jars. Click one to sell it to the apothecary, who also buys any that are left at the end. There's always a free stone at the stall, so an empty purse is only a setback.

The game is saved in the browser after each move, and so is the unsold blend for each order and commission. If the browser crashes, the last minute's moves may be lost. New game is in the Chapel tab. A save needn't resist editing by hand, so it has only the checks that are listed below.

### On a small screen

In any window from 320 × 256 up, and with 24 px text from 360 × 640 up, every order and commission can be blended and sold by finger alone, with no sideways scrolling. Each slider is at least 100 px wide, and has a pixel for each grain that a jar can hold. The chart and the readings stay in view while you slide. In a window that's both narrow and short the chart scrolls away, and in the very shortest so do the readings.

A swipe that scrolls the page leaves the blend as it was, even if it starts on a slider. So what a finger sets shows at once, but is only kept when the finger lifts.

The ending opens with its heading in view, and as much of the rest as fits, however far you had scrolled.

### Clearing out the shop

The sale that finishes the chapel leaves the shop bare. That takes no time, and needs no yes. Until then, no jar goes to the apothecary without one.

The apothecary buys every jar that's left, including any that the last blend only partly used. Each is paid for exactly once, at the price that it would fetch by hand. He pays before the prior and the town settle up, so his money counts toward your fortune and title, and toward a fine or a forfeit, just as if you'd sold the jars yourself. Whatever is on the bench is thrown out, even a stone that was never washed. It fetches nothing, and the ledger enters it as waste.

The blending room says that he'll buy what's left while you blend the one chapel order that remains, whichever that is. It also warns, beside the Sell button, that what's on the bench will be thrown out and fetch nothing, if that's a stone, a powder or a dough with blue left to give. It says neither for a commission. The ending says how many jars and grains he bought at the close, and what he paid. If no jar was left, it says nothing of him.

A game that was saved before this rule comes under it if it's unfinished. If it was finished, it keeps its fortune, its jars and its bench, and its ending says nothing of him.

### The prior's reward and fine

When the last painter and the apothecary have paid, the prior adds 10 soldi for each day left before the feast on day 80, or fines you 50 for each day after it. Day 80 itself has neither. If your purse holds less than the fine, he takes what's there. Your title goes by what's left. Nothing is taken before then, so a late player can still buy, wash, sell and finish.

Up to day 80, the Chapel tab names the fine beside the reward. From day 81, the fine so far shows beside the day in every room. Once it's taken it leaves that place, and the chapel says how many days late it was, and how much the prior took.

A game that was saved before there was a fine comes under the rule if it's unfinished. If it was finished, it keeps its fortune and shows no fine.

### Commissions from the town

**Offers.** Each sale that completes a chapel picture brings an offer, unless it finishes the chapel, so a game has seven. Each is a sky or a robe for any of the five painters, of 100 to 200 grains, depth 35 to 70 and purity 35 to 65. Its fee is grains × (depth + purity) ÷ 100, rounded down, and it's due eight days after the offer. A game's first offer is the same whichever picture brings it, and so on to its seventh. They're drawn apart from the stall's stones.

An offer appears after the unveiling, and again after a reload. You may put it aside and try blends, and then answer from its card. If it's declined, or unanswered when the day moves on or the chapel is finished, it's gone at no cost.

**Promises.** Accepting pays an advance of a third of the fee, rounded down. A commission is blended, hinted at and judged like a chapel order, and can be delivered up to and on its due day. That pays the rest of the fee, and the usual tips on the whole fee for four steps at most. Answering and delivering take no time. The work then shows in the Chapel tab, under the wall, and the ledger counts its grains as the town's.

**Forfeits.** An undelivered promise is broken once its due day has passed or the chapel is finished, and you owe twice its advance. A move that would break one asks first, and names each forfeit. If another tab moves before you agree, the move is off. What's owed shows beside the purse until the end, when it's taken after the prior's reward or fine, as far as the purse goes. Your title goes by what's left. The ending says how many promises were kept and broken, and what the town took, unless the game never had an offer.

A game that was saved before there were commissions gets offers only for the pictures that it completes from now on. With three pictures done, those are the fourth to the seventh. If it was finished, it stays as it was.

### When an order is out of reach

The blending room says so, and what to do about it. Four hints are for jars that hold too little, or whose every blend is too pale, too deep or too gray. If none of those applies, a fifth says when the jars can give the depth or the purity, but not both at once. It advises a pure blue ground paler if the blends that are pure enough are too deep, and a pure blue from a deeper stone if they're too pale.

**There's no hint if only the need for whole grains stands in the way,** as when an order would take exactly 7½ grains of one jar.

## The rules that it keeps

### Proved

Where only part of a rule is proved, it says so. The limits that all of them share come after the list.

Stones and tools:

- **No grain is lost or made up.** The stone that you choose stays on the bench until it's entered in the ledger, where its pigment and waste add up to its weight. Every grain ever bought is in the chapel, in the town, on the shelf, at the apothecary's, on the bench or in the waste.
- The stall always has a free stone. It has Venetian or Badakhshan stone if, and only if, you've bought that trade. A dearer source's typical stone is richer in blue, and deeper. A stone's outside is within 11 points of that richness and 8 of that depth, and its inside is within 9 and 4 of its outside.
- Grinding adds one turn to the same stone, until it's kneaded or has had ten. That never frees less pigment or deepens the color, and in the end it pales it.
- Each washing puts one jar on the shelf, with the dough's next yield. It's less pure than every earlier washing of that dough.
- The shelf never has more than ten jars, an empty jar, or two with the same number.
- Each tool is sold once, the sieves in turn and the caravan only after the letter to Venice. A powder goes through the finest sieve that you own when it's kneaded. A finer sieve never grays a jar, and it makes the first washing purer if the stone is at most 90% blue.

Blends and sales:

- **A blend's purity is the weighted average of its ingredients,** and so is its depth. It's never purer than the best of them, or grayer than the worst. Its reading is that average, rounded down to a tenth.
- **A painter takes a blend if, and only if, the order or the promise is open and the blend has its weight, depth and purity.** That's judged on the exact averages. The three earliest unfilled orders are open, none is filled twice, and the game ends when all are filled, and no sooner.
- In a sale or a delivery, each jar loses just the grains that went into the blend, and keeps its depth and purity. What's left stays on the shelf, unless that sale finishes the chapel.
- **A blend never takes more from a jar than it showed when you last set one of its sliders.** Whatever becomes of the shelf, it keeps that much of each jar, as far as the jar still holds it, and nothing makes up the loss. That's only tested for a blend that an earlier version saved.
- A chapel sale pays at least the order's fee. It pays more if, and only if, the blend is better by a step that its painter can see. For a sky, only purity counts.
- **An order or a commission is never called out of reach if some blend would fill it.** The fault that the hint names is in every blend of the right weight. If the hint says "not both at once", the fault is in every one that's pure enough.
- **One that no blend would fill, even with split grains, is always called out of reach.** The search for the hint always ends.

Commissions:

- A sale brings an offer if, and only if, it completes a picture and leaves the chapel unfinished. It's the next of the seven works, with terms in the ranges above, and no work is offered twice.
- An offer can be answered once, and not after its day. One part of that is only tested: that a declined offer can't be answered again the same day.
- **An accepted commission ends exactly once, by the game's end at the latest.** Either it's delivered by its due day, and the advance and the payment come to exactly its fee and tips, or it's broken, for exactly one forfeit. Its terms never change.
- **No commission keeps the chapel from being finished.** It's proved that the shop never refuses a stone, a washing or a sale because of a promise or a debt. Those moves are first checked for promises that they'd break, and it's only tested that this check lets them through, after a yes if one is needed.

The last sale, which finishes the chapel:

- **Each jar that the last blend leaves is paid for exactly once, at the price that it would fetch by hand.** The shop records just those jars, their grains and that sum, or nothing if there were none. The shelf and the bench are then bare. Whatever was on the bench is waste, and fetches nothing.
- **The fine is 50 soldi for each day after day 80.** It's taken once, after the last painter and the apothecary have paid. If the purse then holds less, the prior takes it all and leaves 0.
- **What's owed to the town is taken once,** after the prior's reward or fine, and never takes the purse below 0. A player who broke no promise pays nothing. No money stays in the purse while the prior or the town goes short.

Every move:

- A refused move changes nothing. A washing takes one day, a trip to market takes two, and nothing else takes any.
- No move alters a stone's entry in the ledger, or a blue that has been sold. Once the chapel is finished, none changes the purse, the day or the shelf.

Asking first:

- **Until the chapel is finished, no jar goes to the apothecary without a yes** in a dialog.
- No promise is broken without a yes. The list of promises that a move would break is exact.
- A saved game is replaced by a new one only after a yes, unless the save can't be read.

For these three, the proof is that you said yes to some dialog, and it rests on Stet's experimental model of a page. It's only tested that the dialog names the right jar or promises, and that the yes is off if another tab has meanwhile changed what it was about.

### Where the proofs stop

- Apart from the need for a yes, they're about the game's rules, and not the page. It's only tested that each control is enabled when it should be, and makes the right move with the right stone, jar, order or commission. Nor would they cover new code that wrote over the save without making a move.
- They're about moves that run to their end. They don't rule out an error that stops one, such as an overflow from huge numbers written into a save by hand.
- They take the code's own numbers as given: its tables of orders, stones and prices, the apothecary's rate, and the ten jars, ten turns and two days.

### Checked when a save is read

A save is refused if its grains don't add up, if a sale or a delivery in it falls short or is repeated, or if a commission is out of range or comes before its picture. So is one with more than ten jars, an empty jar, or two with the same number. The page then says so, and starts a new game without asking. There's no way back to the old one.

The rest of a save is taken on trust: the purse, the day, the tools, the prices paid, the fine and forfeits taken, what the apothecary bought at the close, a commission's day and exact terms, and the quality of the stones and jars.

### Only tested

- Everything that the page shows. That includes your title, the terms on each card, when the apothecary and the bench are mentioned, and that each sky and robe has the color of the blend that was sold for it. That color comes from the blend's reading, as nearly as a screen can show it.
- The amounts: what you start with, what a stone yields, and the size of prices, the chapel's tips and the prior's reward. So is the count of steps that a painter sees.
- Which pictures count as complete, so that a game has seven offers. That the offers differ between games, and not with reloading or the way you play.
- That the game can be won. A simple player finishes it on generated seeds, with and without commissions, and plays one whole game through the page.
- Which hint is given when several are true, and that there's none if split grains would do. For every order, the hints are compared with a search of all the blends of three jars, and with a slow search of up to ten.
- That a game which was saved before there was a fine, commissions or a clearing out still loads, and shows none of them if it was finished.
- Which jar gives way when a full blend gets more of another, and what comes back when you ease off. The other jars never gain more than that slider gives up.
- Blending by finger in a small window, and that a swipe leaves the blend alone, both in Chromium. A test can't enlarge the browser's text, so it tries a window that's two thirds of the size instead.
- That the stall shows only a stone's outside, saving the game and its blends, two tabs at once, fitting a phone, and keeping the focused control, the blending chart and the ending in view.

## Where the brief was silent

- A painter's eye never excuses a jar that falls short. It sets the range of depth that an order for a sky states, and the size of the step that earns a tip.
- Blends are made to order, and don't go back on the shelf. That keeps every grain whole and every average exact. One that's set aside reserves nothing, so it shrinks if its jars go to another order or the apothecary.
- Easing off a slider brings back what it has just pushed out. That's forgotten once you set another slider, or the blend loses grains to a sale.
- The apothecary's offer is for the jar as it stood. If another tab draws on it or finishes the game before you agree, the deal is off. So is a new game, if another tab moves before you agree.
- The blending chart stretches around a small frame and squeezes the rest, so its scale isn't always even. The ring's ✓ goes by the exact depth and purity, whatever the weight. The workshop's charts keep an even scale, and show the town's frames dashed.
- The page is light even in dark mode, since blues are judged by eye.

## The code

In site/src, rules/ has the game and its claims, with no vars or views. The lemmas about the hints are in rules/proofs/ and rules/split.stet. game.stet and place.stet hold the state, rooms/ has the screens, and art/ has the drawings.

The page uses Stet's look, tabs, dialogs, toasts, data table and zoomable picture. It leaves out tooltips, since each explanation is printed where a finger can read it too, shortcuts, since the button that's pressed over and over already takes the focus, and the range slider, which has two thumbs where a jar needs one.
