# Awnings Before the Rain

A puzzle in six Freetown market streets. A storm is coming up the street, and you rig the awnings so that the runoff from each one trips the next before the rain gets there.

    stet run --watch    # serves the page, and prints its address
    stet prove          # proves the claims
    stet test           # runs the tests, a few of them in Chromium

It's HTML and SVG, written in Stet. Stet's pages are experimental, and this one has only been tried in Chromium.

## How to play

1. Drag a roll to set an awning's height, its tip to set the reach and slope, and its bucket to somewhere that water will drip. The sliders and the arrow keys do the same. Dotted lines show where water would go if every awning opened fully.
2. Press **Let the rain come**.
3. Scrub through the replay, or choose an incident, to see which awnings were blocked, which buckets filled late and whose runoff landed on the rice. Then go back and mend the rigging.

A street that stays wholly dry earns a star, and doing it with little canvas earns a second. **Hint** rigs the chosen stall for you. Rigs and stars are kept in the browser.

## The rules, and what's proved

The street is cut into columns of 10 cm, and time into fortieths of a second. All of it is in whole numbers and nothing is random, so a rig always meets the same storm. The proofs are about calls that return, so they don't rule out a panic.

- **Rain lands on the first surface in its path.** It's proved that a drop falls straight down if nothing is in its path, and otherwise lands on the highest thing that is. It never runs uphill, and only leaves an awning or a gutter at one column, its lip. That the lip is the low end is only tested.
- **A catch releases only once, when its bucket reaches the marked weight.** It's proved that a bucket catches exactly the drops that land in it and holds them all until its mark, that the drop which reaches the mark releases the catch, and that the time of a release never changes afterward. No awning unrolls before its own catch is released. That it does start then is only tested.
- **An obstructed awning stops where it touches.** It's proved that an unrolling awning goes one column further if, and only if, it would overlap nothing, until it has its full reach, and that it never moves once it has stopped. No two solid things ever overlap or cross. That the report names the right obstacle is only tested.
- **Every stall's wetness is the exact count of drops that hit its goods.** It's proved that wetness starts at zero and grows in each tick by exactly the drops that land on that stall's goods. No drop is lost or counted twice: those that have fallen always equal those that are moving, in buckets, on goods and drained.

These are only tested:

- Your settings put each awning and bucket in the right place, and the page draws them there and shows the right counts.
- The proofs of falling and unrolling are about one step of one drop or awning. That the storm carries each result on to the next tick, and pours a bucket from its bottom, is tested.
- Every storm ends, and each moment of the replay is the storm as it was then.
- The report gives the right causes, and they add up to each stall's wetness.
- Every street starts wet, can be kept dry, and has a second star that can be won.
- Dragging, keys, undo, saving, a second tab and a phone's screen.

## Where the brief was silent

- A weight is a number of drops. Each street fixes its marks, its gutters and how far a bucket can hang from its post.
- A bucket's bottom opens when it releases its catch, so its water goes on to whatever is under it.
- Water runs faster on steeper canvas. Level canvas drains slowly to its tip, and a sign drains to the right.
- Awnings, buckets, gutters, signs, the shop's roof, goods and the road are solid. Traders, posts, cords and the houses behind them aren't.
- If two awnings want the same place in the same tick, the one whose stall is further left gets it.
- The canvas that counts toward the second star is the reach that you set, whether or not it all unrolls.

## The code

- site/src/rules/ has the rules, with no vars or views. Start at storm.stet. The six streets are in markets.stet.
- site/src/picture/ has the SVG drawings, which are given all that they show.
- site/src/ has the state (workshop, playback and records) and the page's views.

The page uses Stet's look, icons, tabs, dialog, toasts, tooltips, shortcuts, data_table and undo. It leaves out extra/zoomable, which uses drags and the arrow keys to pan, since here those move the rigging. On a narrow screen the street scrolls sideways instead.
