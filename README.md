# Awnings Before the Rain

A puzzle in six Freetown market streets. A storm is coming up the street, and you rig the awnings so that the runoff from each one trips the next before the rain gets there. You can also make a street of your own, and send it to a friend as a link.

    stet run --watch    # serves the page, and prints its address
    stet prove          # proves the claims
    stet test           # runs the tests, a few of them in Chromium

It's HTML and SVG, written in Stet. Stet's pages are experimental, and this one has only been tried in Chromium.

## How to play

1. Drag a roll to set an awning's height, its tip to set the reach and slope, and its bucket to somewhere that water will drip. The sliders and the arrow keys do the same. Dotted lines show where water would go if every awning opened fully.
2. Press **Let the rain come**.
3. Scrub through the replay, or choose an incident, to see which awnings were blocked, which buckets filled late and whose runoff landed on the rice. Then go back and mend the rigging.

A street that stays wholly dry earns a star, and doing it with little canvas earns a second. **Hint** rigs the chosen stall for you. **Best rig** puts back the street's best rig, as one step to undo. It's disabled if the street has none, or is already rigged that way.

In a narrow window the street scrolls sideways. Tap the small picture under it to go to any part.

## The rules, and what's proved

The street is cut into columns of 10 cm, and time into ticks, forty to a second. All of it is in whole numbers and nothing is random, so a rig always meets the same storm. A rig is the settings of all of a street's awnings and buckets, and a fixture is a gutter, a sign or the shop's roof.

The proofs are about the rules, and about calls that return, so they don't rule out a panic. Three jobs that many of the rules rely on are only tested:

- Handing the rules what you asked for, such as the right stall and the right step to undo, and showing their answers.
- Building a made or received street to the measures that it was given, such as its marks, its longest reaches and where its posts stand.
- Saving streets, rigs, stars and best rigs in the browser, and reading the newest back, whatever other tabs do.

Each rule is followed by the part of it that's proved.

- **The rain meets the street that you rigged.** It's proved that a rig is accepted if, and only if, its settings are within their limits and on their steps, and nothing overlaps while its awnings are rolled up. At every tick, each awning starts on its post at your height and slope, and is as long as it has unrolled. The buckets are where you hung them, the goods, fixtures and road are where the street has them, and nothing else is solid. Each new raindrop starts 5.64 m up, or on the highest thing in its column if that's higher, so nothing is ever above it. On a rig with no reach over 3.0 m and no roll over 4.0 m, it's always 5.64 m.
- **No awning is rigged past its own stall's longest reach.** It's proved of every rig, whether it came from a control, an edit, a save or a link, and no awning unrolls past its rigged reach. That the slider, the tip and the arrow keys go all the way there is only tested.
- **Rain lands on the first surface in its path.** It's proved that a drop falls straight down if nothing is in its path, and otherwise lands on the highest thing that is. On an awning or a fixture it keeps moving toward the low end, and drips off nowhere else. Each tick takes a drop on from just where the last one left it. The only new drops are rain from behind the storm's front, and a bucket's water, which leaves from its bottom as that bucket's runoff. From when the front has passed a column until the rain ends, that column gets exactly one drop in every 16 ticks, and no storm ends before every column has had some.
- **A catch releases only once, when its bucket reaches the marked weight.** It's proved that a bucket catches exactly the drops that land in it, and holds them all until they reach its own stall's mark. The catch is released in that tick, and the time of a release never changes afterward. No awning unrolls before its own catch is released.
- **An obstructed awning stops where it touches.** It's proved that from its release, an awning goes one column further in every second tick, until it has its full reach or something is in the way of its next column. The obstacle that it names is really there, and an awning never moves once it has stopped. No two solid things ever overlap or cross.
- **Every stall's wetness is the exact count of drops that hit its goods.** It's proved that wetness starts at zero and grows in each tick by exactly the drops that land on that stall's goods, each recorded with its time, column and source. No drop is lost or counted twice: those that have fallen always equal those that are moving, in buckets, on goods and drained. A replay doesn't end while a drop is moving, an open bucket has water or an awning is unrolling.
- **The report tells what happened.** It's proved that its incidents are in order of time, and include every release, blocked awning and drop on the goods. Each release and blockage is a real one, at its real time, and two awnings "blocked each other" exactly if each stopped against the other. An incident about wet goods counts exactly the drops on that stall that have its cause. Rain is never called runoff, nor runoff rain, and runoff is blamed on the last thing that it touched.
- **The plan warns of a buried tip.** It's proved that it names something if, and only if, a bucket, goods, a fixture or the road is where the awning's last column would be, and that what it names is there.
- **Only a wholly dry street earns a star.** It's proved that a storm earns no star if any stall is wet. Otherwise it earns one, or two if the reaches add up to no more than the street's target. A storm never takes a star away, or changes another street's. That the storm is over, and was on that street, is checked on every call. Stars that are read back from the browser are taken on trust.
- **A street's best rig really keeps it dry.** Its storm is run again whenever it's read from the browser, and it counts as none unless that's dry. It's proved that a rig that's put forward becomes the best if, and only if, it fits, keeps the street wholly dry, and uses less canvas than any best rig that the street has. No other street's best rig changes. That the page puts forward the rig of each dry storm is only tested.
- **A made street always keeps the limits.** It's proved that an edit is accepted if, and only if, the changed street keeps the limits in "Making a street", below, and its rig fits. Its stalls are then in order from left to right, each in its own color. What an edit changes, such as a bucket that moves with its post, is only tested. So are the reasons for a refusal, and finding room for a new thing.
- **A made street's best rig keeps it dry as it now stands.** Its storm is run again, on the present street, before it counts. It's proved that it's replaced by the same rule as any other best rig, and that an edit drops it unless only names, words or wares change. Going back to the version before that edit brings it back, but Undo has that version only until you reload or leave the street, or another tab saves it. That names, words and wares make no difference to a storm is only tested.
- **A link's street can be won.** It's proved that whatever a link says, it's only accepted if its street keeps the limits, its first rig lets the rain in, and its solution keeps the street wholly dry with just the target's canvas. It's also proved that a street can be shared if, and only if, it has a best rig and its present rig lets the rain in. Its link is then accepted, and the friend gets exactly the maker's street, with that present rig to start from and that best rig's canvas as the target. Getting the link into and out of the address is only tested.
- **One of your streets never changes another.** It's proved that adding, changing or removing one leaves the others as they were, and that a new one is refused exactly when there are twenty. Each is saved as a text of its own, and it's proved that saving it writes no other, and that damage to another can't affect it. That doesn't cover a received street's rig, stars and best rig, which share their texts with the six and with other received streets. That rigging or deleting it leaves the others' rigs and best rigs alone is only tested, as is that different puzzles are never taken for the same one.
- **No street is deleted without asking.** It's proved that Delete removes nothing unless you've just said yes. That it removes the street that it named, and that nothing else removes one, are only tested.

These are only tested, by comparing whole storms on generated rigs and streets with a slow model that shares no code with the rules (rules/model.tests):

- Which of the 16 ticks a column's drop comes in, how long the rain lasts, how fast water runs and how fast a bucket empties.
- Every storm ends, without a panic.
- Which of two awnings gets a place that both want, and which of two obstacles is named.
- Whether runoff is called a spill, and which cause is given for rain that has two. Also the time that's given for wet goods, each incident's place, and that none is told twice, so that they add up to each stall's wetness.

These are only tested, on generated steps and damage:

- One street's damaged rig or stars cost no other street anything (damage.tests).
- The editor never shows over a replay. That's checked after every event of every page test.
- The same thing stays chosen through moves, Undo, Redo and another tab's moves (choosing.tests). It's only proved that a stall is found again by its color, and that a gutter or a sign is never taken for an unchanged neighbor.
- A press or a drag after typing goes as it would after Enter, by mouse and by finger (typing.tests).
- Storms that end together leave each street its most stars and its leanest rig (racing.tests).

These are only tested, by examples:

- Each moment of the replay is the storm as it was then. It's only proved that it has the right rig and time.
- The page draws everything where the rules have it, and shows the right counts and words.
- The dotted lines show where water would drip. It's only proved that none goes through a bucket, goods or a fixture.
- A link and a save from before reaches grew still give the same street, storm, stars and best rig.
- Every street starts wet, can be kept dry, and has a second star that can be won.
- Sliders, dragging, keys, hints, undo, Best rig, saving, a second tab and a phone's screen.
- The editor's fields and handles, the backdrops and the small picture. What Share says if the browser won't copy isn't tested.

## Where the brief was silent

- A weight is a number of drops. Each street fixes its marks, its gutters and how far a bucket can hang from its post.
- A bucket's bottom opens when it releases its catch, so its water goes on to whatever is under it.
- Water runs faster on steeper canvas. Level canvas drains slowly to its tip, and a sign drains to the right.
- Awnings, buckets, gutters, signs, the shop's roof, goods and the road are solid. Traders, posts, cords and the houses behind them aren't.
- If two awnings want the same place in the same tick, the one whose stall is further left gets it.
- An awning that touches two things at once names an awning before a bucket, goods or a fixture, in that order. Two awnings that blocked each other are one incident, at the time when the second of them stopped.
- A spill is water that leaves the end of an awning between its first move and its last. What runs off its roll before that is ordinary runoff, and a stall that gets both has an incident for each.
- One drag, slide or arrow key is one step to undo. A slider that would put a bucket or a roll inside something takes it to the far side.
- R and P act once for each press. The arrow keys, comma, full stop, Undo and Redo repeat while they're held.
- Only the newest hint's message shows, for five seconds, where it covers no control.
- The canvas that counts toward the second star is the reach that you set, whether or not it all unrolls.
- The plan says so if a tip would be inside a bucket, goods, a fixture or the road, whichever way its awning slopes or opens. It doesn't warn of canvas that would pass through something, since finding that out is the puzzle.
- A star is saved when the storm's first showing ends or is left, so that it doesn't spoil the ending. After a reload in the middle, the storm has to be run again.

## Making a street, and sharing it

**Make a street** copies the open street and its present rig, but not its best rig. **Edit** and **Rig** switch between building it and rigging it. It has a best rig, but no stars, Hint or Start over. Choosing an incident leaves the editor and shows the replay, and nothing can be edited until you press **Edit** again.

Drag a stall, a gutter or a sign, either of its ends, or the top of a post. Drag a new one in from its button, or an old one out to **Remove**. With the keyboard, the same handles take the arrow keys and Delete, the buttons add and remove, and the fields set everything. To get past something that's in the way, type a position.

- A street has 1 to 6 stalls, whose goods are 0.5 to 2.5 m wide. A stall's mark is 1 to 300, its post is 1.7 to 4.0 m high, its longest reach is 0.5 to 4.5 m, and its cord is 0.5 to 4.4 m. The post stands three columns beyond one end, and opens over the goods.
- A stall's longest reach goes in steps of 10 cm, and any other entry is refused with its limits. A new stall's is 3.0 m, and the six streets keep their own. Height, slope and the bucket have the same limits whatever the reach.
- It has up to 6 gutters and signs, which are 0.5 to 6.0 m long, with their highest point at 1.2 to 4.3 m. The shop's roof stays. The pace is 2 to 6 ticks a column. Names and words have 1 to 20 characters.
- An edit is refused, saying why, if it breaks one of those limits, if anything solid would overlap or leave the street, or if the rig would be beyond its limits. Each edit is one step to undo.
- An edit drops the best rig, unless it only changes names, words or wares. Undoing that edit brings it back. Undoing anything else leaves the best rig alone.
- **Share** needs a best rig, and a present rig that lets the rain in. Its link holds the whole puzzle. A link is refused if it can't be read, breaks a limit, starts dry or has a solution that isn't dry.
- A received street plays like the six, without Hint. Its first rig is its maker's present rig, and its second star's target is the canvas of its maker's best rig. It can be copied, but not edited.

These always have to hold:

- Every street that a link adds can be kept wholly dry within its target, and gives each rig exactly the storm that it would give its maker.
- A best rig always keeps its street dry, as that street now stands.
- A win never costs another win its stars or its leaner rig, within the limits in "What's kept in the browser".
- An edit only ever goes to the thing that you chose, on the street that the picture shows.
- Making, opening or deleting a street never changes another street, or its storms, rigs or stars.
- No awning is ever rigged past its own stall's longest reach.
- Every street, rig and link from when the longest reach was 3.0 m gives exactly the storm that it gave then, and keeps its stars and best rig.

Where the tickets were silent:

- A stall keeps its color wherever it moves. Stalls, gutters and signs count from left to right, whatever order they were built in.
- The chosen thing stays chosen when an edit, Undo, Redo or another tab takes it past a neighbor. If it goes, a stall is chosen in its place.
- Typing counts when its field is left, for the thing that it was typed for. If it's left by a press, it counts as that press ends or begins to drag, so that nothing moves under the pointer. The press then does its job on what was pressed, just as it would after Enter. Typing for a thing that another tab has removed is refused. A refusal's reason goes when you choose another thing, make another edit or leave the editor, even if that's by the same press.
- When a post moves, its roll and bucket go just as far the same way, even if the post changes ends.
- An awning counts as its roll until the storm. So its canvas may be planned through something, as in the six, or past the end of the street.
- Rain starts 5.64 m up, and a long awning can rise to 6.2 m. Canvas that's so high is in the cloud, and its columns' rain starts on it, so it shelters what's under it like any other. Starting all the rain higher would have changed the old storms.
- An incident's label hangs below its ring if the top of the picture would cut it off.
- A long awning can slope down into the road. It stops there as at any obstacle, and the plan says so.
- A street with any longest reach over 3.0 m has a taller picture, so that every tip shows and can be picked up. In a wide window it's narrower too, so that the controls stay put. Its small picture shows all of that height.
- A new stall, gutter or sign goes wherever there's room, unless it's dragged in. A stall is made narrow if it has to be.
- A gutter that's resized or turned round keeps the height of its highest point.
- Ctrl+Z in a field is the browser's own. It counts as typing, so it doesn't bring back a best rig.
- A drag that ends where its edit is refused changes nothing.
- A character is a Unicode code point, and names are kept exactly as they're typed. Two traders can have the same name.
- Two links are the same street if their name, backdrop, layout, first rig and target are all the same. Each of your streets has a number, the lowest that was free, so that two with one name can be told apart.
- A link leaves the address bar once it's been opened, so that a reload can't bring back a deleted street. Your own link adds a received street, like anyone's.
- The page checks a link's solution and then forgets it. It isn't secret from somebody who decodes the link by hand.

## What's kept in the browser

- Each street keeps its latest rig, its stars and its best rig. Undo is forgotten on a reload, and on leaving the street. On a made street it's also forgotten when another tab saves that street, and elsewhere when another tab rigs any street but a made one.
- A street's best rig is the one with the least canvas of those that kept it wholly dry. On a tie, the earlier stays. It's saved at the same moment as a star, and another tab never replaces it with a worse one.
- A street with stars from before best rigs were kept has none until its next dry storm, whatever canvas that takes.
- A saved rig is damaged if a value is missing, isn't a whole number, is beyond its limits or off its steps, or if the rig doesn't fit. Only that street goes back to its first rig. A best rig that's damaged, or that lets the rain in, counts as none and costs no stars. Likewise, if one street's stars can't be read, the others keep theirs.
- If the saved text of the rigs can't be read as a whole, every street starts afresh from its first rig. The stars and the best rigs are two more texts. Either starts afresh in the same way, and losing one of the three never costs the others.
- There's room for twenty made and received streets in all. A damaged one is left out, takes none of that room, and costs the others nothing. Another tab's save never loses a street or brings back a deleted one.
- Each of those is a text of its own. A made street's text has its rig and best rig, and a received street's rig, stars and best rig are kept with those of the six. A received street is damaged if it's no longer the very puzzle that arrived, and opening its link again mends it.
- If another tab deletes the open street, this one says so and leaves it. If a tab slept while the thing that it's changing was removed, the change is dropped and the newest street is shown.
- Browsers have no lock on this storage, so a window can save over what another has only just saved. For five seconds after a win, its window therefore checks five times a second, and saves it again if need be. However close together storms end, each street has the most stars and the leanest dry rig that any of them won, once the windows have stayed open for another second. Of two rigs that tie in that way, either may stay.
- A win can still be lost in such a race if its window is closed or reloaded within that second, or if the other window stalls for over five seconds in the middle of its save. A window that the browser has slowed or frozen makes its checks later.
- Only wins are saved again, and never after their street is deleted or an edit drops the best rig. For anything else, if two tabs save the same text within about a tenth of a second, the later save may win, even over a deletion.
- If the browser won't save one of your streets, the page says so, and the street lasts until the tab is closed.

## The code

- site/src/rules/ has the rules, with no vars or views. Start at storm.stet. The six streets are in markets.stet. For a street of your own, read design.stet, draft.stet, link.stet and kept.stet.
- proofs/found/ has the proofs that took `stet prove` a long search.
- site/src/picture/ has the SVG drawings, which are given all that they show.
- site/src/ has the state (workshop, editor, typing, playback, records and shelf) and the page's views.

The page uses Stet's look, icons, tabs, dialog, tooltips, shortcuts, data_table and undo. It leaves out extra/zoomable, which uses drags and the arrow keys to pan, since here those move the rigging. On a narrow screen the street scrolls sideways instead, with a small picture of all of it. It also leaves out toasts, which pile up and float over whatever is under them, so a hint's message has a line of its own in the panel, as does an edit's refusal. Your own streets don't use storage.records, since it has no way to read again before a change, which a tab that has slept needs.
