# The Best Blue

A game for the browser, in HTML and SVG. You are a color seller who turns rough lapis into ultramarine, and the town's chapel fills with pictures in the very blues that you sell. It's written in Stet, whose pages are experimental.

    stet run      # serves the page, and needs Node 22.15 or later
    stet test     # runs the tests, some of them in Chromium
    stet prove    # proves the claims

## How to play

1. **Buy a stone** by its outside. Fewer white veins promise more blue.
2. **Grind it.** Each turn frees more pigment, and at a point that you can't foresee it begins to pale. Robes want a deep blue, and day skies a pale one.
3. **Wash it,** up to five times. Each washing takes a day, and fills a grayer jar than the last.
4. **Choose an order, and blend** your jars until the gold ring is inside the order's frame. A painter with a sharp eye allows less leeway in a sky, but tips for smaller improvements.
5. **Spend** on sieves and better stone at the outfitter's.

The game ends when all fourteen orders are filled, and your purse is your score. The prior adds 10 soldi for each day left before the feast on day 80, and being late costs nothing more. The shelf holds ten jars. Click one to sell it to the apothecary. There's always a free stone at the stall, so an empty purse is only a setback.

The game is saved in the browser after each move, apart from a blend that isn't sold yet. New game is in the Chapel tab.

## The rules that it keeps

These are **proved**, for every move that runs to its end.

- **No grain is lost or made up.** A finished stone's pigment and waste add up to its weight. Every grain ever bought is in the chapel, on the shelf, at the apothecary's, on the bench or in the waste.
- **A blend's purity is the weighted average of its ingredients,** and so is its depth. It's never purer than the best of them, or grayer than the worst. Its reading is that average, rounded down to a tenth.
- **A painter takes a jar if, and only if, the order is open and the jar has its weight, depth and purity.** That's judged on the exact averages. A refused jar changes nothing, and no order is filled twice.
- A sale pays at least the order's fee, and more just when the jar is better by a step that its painter can see.
- Each washing of a powder is less pure than the one before. More grinding never frees less pigment, and never deepens the color.

These are **only tested**.

- Everything that the page shows, including that each sky and robe has the color of the blend that was sold for it. That color comes from the blend's reading, as nearly as a screen can show it.
- That a sale takes its grains from the jars that you chose. Only the total is proved.
- The amounts: what a stone yields, and the size of prices, tips and the prior's reward.
- That the game can be won. A simple player finishes it on generated seeds, and plays one whole game through the page.
- The hints about why an order is out of reach, the limit of ten jars, saving, two tabs at once, and fitting a phone.

## Where the brief was silent

- A painter's eye never excuses a jar that falls short. It sets the range of depth that an order for a sky states, and the size of the step that earns a tip.
- Blends are made to order, and don't go back on the shelf. That keeps every grain whole and every average exact.
- The page is light even in dark mode, since blues are judged by eye.

## The code

In site/src, rules/ has the game and its claims, with no vars or views. game.stet and place.stet hold the state, rooms/ has the screens, and art/ has the drawings.

The page uses Stet's look, tabs, dialogs, toasts, data table and zoomable picture. It leaves out tooltips, since each explanation is printed where a finger can read it too, and shortcuts, since the button that's pressed over and over already takes the focus.
