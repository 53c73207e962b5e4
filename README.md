# Awnings Before the Rain

This is a puzzle game, set in six Freetown market streets. A storm is coming up the street, and you rig the awnings so that the runoff from each one trips the next before the rain gets there. You can also make a street of your own, and send it to a friend as a link.

It's a web page of HTML and SVG, written in Stet, and it needs no server of its own.

    stet run --watch    # serves the page, and prints its address
    stet test           # runs the tests, some of them in Chromium
    stet prove          # proves the claims

## Win your first street

Each stall has an awning and a bucket of the same color. The awning unrolls once its bucket has caught the number of drops that's marked on it.

1. Open the page, which starts on Sani Abacha Street, and press **Let the rain come**. Fatmata stays dry, but Sorie gets 215 drops and Isatu gets 204. The report under the street says why.
2. Press **Back to the rigging**, and choose **Sorie**. Set **Bucket height** to 1.8 m and **Bucket position** to 5.9 m, so that Fatmata's awning drips into his bucket.
3. Choose **Isatu**, and set **Reach** to 2.1 m, so that her awning covers her rice.
4. Press **Let the rain come** again. Every stall stays dry, and you win a star. The page says, "That took 7.7 m of canvas. Do it with 6.8 m for a second star."

You can also drag a roll, a tip or a bucket, or move it with the arrow keys. Dotted lines show where water would drip if every awning opened fully, and **Hint** rigs the chosen stall for you. In a narrow window the street scrolls sideways, and a tap on the small picture under it goes to any part.

## What's proved, and what's only tested

A *rig* is the settings of all of a street's awnings and buckets, and a *fixture* is a gutter, a sign or the shop's roof. These things are proved of the code in site/src/rules, for calls that return, so the proofs don't rule out a panic:

- A rig or an edit is accepted if, and only if, it keeps the limits and nothing overlaps while the awnings are rolled up. The storm meets just the street that was rigged.
- Rain lands on the first surface in its path, each catch releases once at its mark, and an obstructed awning stops where it touches. Wetness is exact, and no drop is lost or counted twice.
- The report has every release, blocked awning and drop on the goods, in order of time, and never confuses rain with runoff. The plan warns exactly when a tip would be inside a bucket, goods, a fixture or the road.
- Only a dry storm earns stars, and no storm takes one away. That the storm is over, and was on that street, is checked on every call.
- A rig that's put forward becomes the best exactly if it fits, is dry and uses less canvas than any best so far. An edit drops a best rig unless only names, words or wares change.
- A link is only accepted if its street keeps the limits, starts wet and can be won within its target. The link that Share writes gives exactly the maker's street.
- Adding, changing or removing one of your streets leaves the others as they were, and damage to one can't affect another. For received streets' rigs, stars and best rigs, that's only tested.

It's also proved of the page that Delete removes nothing unless you've just said yes.

The rest is only tested:

- A slow model that shares no code with the rules checks generated storms (rules/model.tests). That covers their timing, their ties, the causes and places that the report gives, and that they end without a panic.
- Generated cases check that names, words and wares make no difference to a storm, that one street's damaged rig or stars cost no other street anything, that the same thing stays chosen, that typing counts before a press, and that wins which end together are all kept. After every event of every page test, it's checked that the editor isn't over a replay.
- Examples check that the page hands the rules what you asked for, and shows their answers. That includes the drawing, the replay, the controls, Undo, the reasons for refusals, and which street Delete removes.
- Examples also check that a street is built to the measures that it was given, that an edit changes what it should, that a dry storm's rig is put forward, and that each of the six starts wet and can be won with two stars.
- Saving and reading back are only tested, as are other tabs, getting a link into and out of the address, telling puzzles apart, and old links and saves.

Stars that are read back from the browser are taken on trust. What Share says if the browser won't copy isn't tested.

## Rules that must always hold

- Rain lands on the first surface in its path, and a stall's wetness is the exact count of drops that hit its goods.
- A catch releases only once, when its bucket reaches its mark, and no awning unrolls before that.
- An obstructed awning stops where it touches, and no two solid things ever overlap.
- No awning is ever rigged past its own stall's longest reach, or unrolls past its rigged reach.
- A best rig keeps its street dry, as that street now stands.
- A win never costs another win its stars or its leaner rig, apart from the race in "Known limits".
- An edit only ever goes to the thing that you chose, on the street that the picture shows.
- Making, opening or deleting a street never changes another street, or its storms, rigs or stars. No street is deleted without asking.
- Every street that a link adds can be kept wholly dry within its target, and gives each rig exactly the storm that it would give its maker.
- Old links and saves still work. Each street, rig and link gives exactly the storm that it always did, and keeps its stars and best rig.

## The other rules

### The storm

- The street is cut into columns of 10 cm, and time into ticks, forty to a second. Nothing is random, so a rig always meets the same storm.
- Once the storm's front has passed a column, that column gets one drop in every 16 ticks until the rain ends, and every column gets some. A drop starts 5.64 m up, or on any canvas that's higher. The storm is over when no water or awning is moving.
- Awnings, buckets, goods, the road and fixtures are solid. Traders, posts, cords and houses aren't.
- Water runs to the low end of an awning or a fixture, and faster on steeper canvas. Level canvas drains slowly to its tip, and a sign drains to the right.
- A bucket's mark is a number of drops. Its bottom opens when it releases its catch, so its water goes on to whatever is under it.
- An awning unrolls by one column in every second tick, and never moves once it has stopped. If two want the same place in the same tick, the one whose stall is further left gets it.

### Rigging

- Each street fixes its marks, its fixtures, its longest reaches and how far a bucket can hang from its post. Height, slope and the bucket have the same limits whatever the reach.
- An awning counts as its roll until the storm, so its canvas may be planned through something, or past the end of the street. The plan only warns if its tip would be inside a bucket, goods, a fixture or the road, since finding out the rest is the puzzle.
- A slider that would put a bucket or a roll inside something takes it to the far side.
- Only the newest hint's message shows, for five seconds, where it covers no control.
- R and P act once for each press. The arrow keys, comma, full stop, Undo and Redo repeat while they're held.
- A street with any longest reach over 3.0 m has a taller picture, so that every tip can be picked up, and its small picture shows all of that height. In a wide window it's narrower too, so that the controls stay put.

### The report

- Choosing an incident shows its moment in the replay. That leaves the editor, until you press **Edit** again.
- An incident about wet goods counts the drops on one stall that have one cause. Runoff is blamed on the last thing that it touched.
- A spill is water that leaves the end of an awning between its first move and its last. What runs off its roll before that is ordinary runoff, and a stall that gets both has an incident for each.
- An awning that touches two things at once names an awning before a bucket, goods or a fixture, in that order. Two awnings that each stopped against the other are one incident, at the time when the second stopped.
- An incident's label hangs below its ring if the top of the picture would cut it off.

### Stars and the best rig

- A wholly dry street earns a star, and a second if its reaches add up to no more than its target. That's the canvas that you set, whether or not it all unrolls.
- A street's *best rig* is the one with the least canvas of those that kept it dry. On a tie, the earlier stays. A street can have stars and no best rig, and then its next dry rig becomes the best.
- Both are saved when the storm's first showing ends or is left, so that they don't spoil the ending. After a reload in the middle, the storm has to be run again.
- **Best rig** puts that rig back. It's disabled if the street has none, or is already rigged that way.
- An edit drops the best rig, unless it only changes names, words or wares. Undoing that edit brings it back, and undoing anything else leaves it alone.

### Undo

- Each drag, slide, arrow key, hint, edit, Start over and Best rig is one step to undo.
- Undo is forgotten on a reload, and on leaving the street. On a made street it's also forgotten when another tab saves that street, and elsewhere when another tab rigs any street but a made one.

### Making a street

**Make a street** copies the open street and its present rig, but not its best rig. **Edit** and **Rig** switch between building it and rigging it. A made street has a best rig, but no stars, Hint or Start over.

You can drag a stall, a gutter or a sign, either of its ends, or the top of a post. Drag a new one in from its button, or an old one out to **Remove**. The same handles take the arrow keys and Delete, and the fields set everything. To get past something that's in the way, type a position.

- A street has 1 to 6 stalls, whose goods are 0.5 to 2.5 m wide. A stall's mark is 1 to 300, its post is 1.7 to 4.0 m high, its cord is 0.5 to 4.4 m, and its longest reach is 0.5 to 4.5 m, which is 3.0 m for a new one. The post stands three columns beyond one end, and opens over the goods.
- It has up to 6 gutters and signs, which are 0.5 to 6.0 m long, with their highest point at 1.2 to 4.3 m. The shop's roof stays. Lengths and heights go in steps of 10 cm, and the storm's pace is 2 to 6 ticks a column.
- Names and words have 1 to 20 Unicode code points, and are kept exactly as they're typed. Two traders can have the same name.
- An edit is refused, saying why, if it breaks one of those limits, if anything solid would overlap or leave the street, or if the rig would be beyond its limits. A drag that ends where it's refused changes nothing. The reason goes when you choose another thing, make another edit or leave the editor.
- A new thing goes wherever there's room, unless it's dragged in. A stall is made narrow if it has to be.
- Things count from left to right, whatever order they were built in, and each stall keeps its own color wherever it moves.
- When a post moves, its roll and bucket go just as far the same way, even if the post changes ends. A gutter that's resized or turned round keeps the height of its highest point.
- The chosen thing stays chosen when an edit, Undo, Redo or another tab takes it past a neighbor. If it goes, a stall is chosen in its place.

### Typing

- Typing counts when its field is left, for the thing that it was typed for. It's refused if another tab has removed that thing.
- If the field is left by a press, the typing counts as that press ends or begins to drag, so that nothing moves under the pointer. The press then does its job on what was pressed, just as it would after Enter.
- However a longest reach is mistyped, its refusal gives its limits.
- Ctrl+Z in a field is the browser's own. It counts as typing, and not as Undo.

### Sharing

- **Share** needs a best rig, and a present rig that lets the rain in. Its link holds the whole puzzle, and is refused if it can't be read, breaks a limit, starts dry or has a solution that isn't dry.
- A received street plays like the six, without Hint. Its first rig is its maker's present rig, and its target is the canvas of its maker's best rig. It can be copied, but not edited.
- Two links are the same street if their name, backdrop, layout, first rig and target are all the same. Your own link adds a received street, like anyone's.
- A link leaves the address bar once it's been opened, so that a reload can't bring back a deleted street.
- The page checks a link's solution and then forgets it. It isn't secret from somebody who decodes the link by hand.

### What's saved

- The browser has room for twenty made and received streets in all. Each has a number, the lowest that was free, so that two with one name can be told apart. If the browser won't save one, the page says so, and the street lasts until the tab is closed.
- Each of those is a text of its own, and a made street's text has its latest rig and its best. The latest rigs, the stars and the best rigs of all other streets are three more texts.
- If one of those three can't be read as a whole, it starts afresh, and the other two lose nothing. Damage to one street's part of it costs only that street.
- A rig is damaged if a value is missing, isn't a whole number, is beyond its limits or off its steps, or if the rig doesn't fit. Its street then goes back to its first rig. A best rig's storm is run again when it's read, and if it's damaged or wet it counts as none, and costs no stars.
- One of your streets whose own text is damaged is left out, and takes up no room. A received street is damaged if it's no longer the very puzzle that arrived, and opening its link again mends it.

### Other tabs

- Another tab's save never loses a street or brings back a deleted one, apart from the race in "Known limits".
- If another tab deletes the open street, this one says so and leaves it. If a tab slept while the thing that it's changing was removed, the change is dropped and the newest street is shown.
- Browsers have no lock on this storage, so a window can save over what another has only just saved. For five seconds after a win, its window therefore checks five times a second, and saves the win again if need be. It stops if the street is deleted or an edit drops the best rig.
- However close together storms end, each street has the most stars and the leanest dry rig that any of them won, once the windows have stayed open for another second. Of two rigs that tie in such a race, either may stay.

## Known limits

- A refused entry's reason isn't shown if the same press chooses something else, makes an edit or leaves the editor.
- On a phone, a chosen incident can stay off the screen after a tap on the small picture.
- A press on Add does nothing if the pointer slips by 3 pixels.
- A press on a grayed-out Undo, straight after typing, enters the typing and undoes it.
- Pressing Make a street by the keyboard, while a new stall is being dragged in, gives an error and makes no street.
- Two windows can race to save. A win can be lost if its window is closed or reloaded within a second, or if the other window stalls for over five seconds in the middle of its save. A window that the browser has slowed or frozen makes its checks later. For anything but a win, if two tabs save the same text within about a tenth of a second, the later save may stay, even over a deletion.
- Stet's pages are experimental, and this one has only been tried in Chromium.

## The code

The rules are in site/src/rules, with no vars or views. Start at storm.stet, and find the six streets in markets.stet. For a street of your own, read design.stet, draft.stet, link.stet and kept.stet. The drawings are in site/src/picture, and proofs/found has the proofs that took a long search.

The rest of site/src is the page, which starts at app.stet. Its tests share the steps in steps.tests.

| For | Read |
|-|-|
| the open street, the mode and what's chosen | workshop, streets, mode, choice |
| Undo, which every change goes through | history |
| rigging | rigging, rigging_drag, rigging_handles, rigging_panel |
| editing, where each imports only those before it | editor, typing, editor_actions, editor_drag, editor_handles, editor_panel |
| what both kinds of drag share | press, handle, gestures, shown |
| the replay | playback, transport, report |
| saving | saves, shelf, records, wins |

The page uses Stet's look, icons, tabs, dialog, tooltips, shortcuts, data_table and undo. It leaves out extra/zoomable, which pans by drags and the arrow keys, since here those move the rigging. It leaves out toasts, which float over whatever is under them, so hints and refusals have a line of their own. Your own streets don't use storage.records, since it has no way to read again before a change, which a tab that has slept needs.
