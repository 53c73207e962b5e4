# Reviews

Of the bugs below, only 3, 5 and 6 of the second review are still open. The owner has settled all seven questions: each stays as it is.

## 2027-01-08, at 289aa8a

I read the rules, the state and the views, and tried the page in Chromium, with a mouse, keys and a finger.

These went as they should:

- On 40 generated streets, the page's counts were those of the rules run outside it, the soakings added up to the wetness, and no drop was lost.
- Links with the largest and least numbers, 3,000 gutters, a name of 21 emoji or no readable puzzle were refused. Names with 20 emoji or with control characters arrived, and outlasted a reload.
- Sharing a street, deleting it, opening its link twice, winning it and copying it. Deleting a street in one tab during another's storm. Full storage, which the page warns of.
- Six 4.5 m awnings with six gutters and signs at the slowest pace, on a phone's screen. Adding each kind of thing to 3,000 generated streets. 400 random steps on a made street, with no panic.

I found no wrong storm, count or star. I didn't try another browser, or two saves within a few milliseconds.

### Bugs, worst first

Each starts with nothing saved.

**1. Choosing an incident while editing lets you change the street without seeing it change, and lose its best rig.**

- Input: Make a street from Sani Abacha Street, and press Rig. Set Fatmata's reach to 2.3 m, Sorie's to 2.3 m with his bucket at 5.4 m and 1.8 m high, and Isatu's to 2.1 m with her bucket at 9.0 m. Run the storm to its end and go back, so that the best rig is 6.7 m. Press Edit, and choose the second incident in the report. Drag Sorie's stall 0.5 m to the right. Press Ctrl+Z, and then Delete.
- Right answer: either the replay shows and nothing can be edited, or the editor shows the street as it's edited, with Undo. README.md has each edit as one step to undo, and nobody would want to save edits that the picture doesn't show.
- What it did: the editor's handles lay over the replay, and still worked. The drag was saved and dropped the best rig, while the stall stayed where it was in the picture. There was no Undo button, and Ctrl+Z did nothing. Delete removed Sorie's stall from the saved street, while the picture still showed him. The only signs were the handles' outlines, and the report's "This storm was before your latest changes." Undo works again after Back to the rigging. But when I opened another street after the drag, the best rig was gone for good, and Share was refused.

**2. Starting a drag while a field is being typed in loses the typing or the drag.**

- Input: Make a street from Sani Abacha Street. Type "Binta" in Trader, without pressing Enter, and then do one of the three things below.
- Right answer: Fatmata becomes Binta, as she does after a tap or a click elsewhere, and the drag does what it always does. README.md has a new sign go wherever there's room "unless it's dragged in".
- What it did:
  - Dragging Sorie's stall, or the gutter, with a finger moved it, but the name was thrown away with no message. So was a mark of 99.
  - Dragging Add a sign to 12.0 m with the mouse kept the name, but put the sign at 6.5 to 7.4 m. After Enter, the same drag puts it at 11.5 to 12.4 m.
  - Dragging Sorie's stall 0.5 m with the mouse kept the name, but the stall didn't move.

**3. The plan doesn't warn of a tip inside something if the awning slopes up.**

- Input: On Kroo Town Road, set Alusine's height to 2.6 m and his slope to 20% up, and leave his reach at 2.2 m. His tip is then in the middle of the COOKERY sign. So it is at 2.8 m and 10% up.
- Right answer: "Would run into the COOKERY sign.", as it says for 3.0 m and level, and for 3.2 m and 10% down. README.md says "The plan says so if a tip would be inside a bucket, goods, a fixture or the road."
- What it did: it said "Fully open, it drips on the road." In the storm, the awning stopped against the sign after 1.2 m.

**4. Undoing a move past a neighbor chooses the neighbor, so the next key edits the wrong thing.**

- Input: Make a street from Sani Abacha Street. Add a sign, and set its Top to 2.0 and its From to 1.2. With the focus on the sign's handle, press Right, Ctrl+Z and Down.
- Right answer: the sign goes down to 1.9 m, since nothing else was chosen. A thing stays chosen when it passes a neighbor on the way out.
- What it did: Ctrl+Z put the sign back, but chose the gutter and gave it the focus. Down then lowered the gutter to 3.5 m. Likewise, setting Fatmata's From to 9.0 and pressing Undo leaves the fields on Sorie.

### For the owner to decide

README.md allows each of these, but they could hurt a player. I saw each one.

- **A made street's best rig is easy to lose for good.** Changing a mark by one drops it without asking, and only Undo brings it back. Undo is forgotten on a look at another street, or when another tab moves one slider on this one. Should the dropped rig be kept, and count again if it's still dry?
- **One damaged character can cost every star, with no message.** The stars of the six and of all received streets are one text, as are their rigs and their best rigs. With the last character cut from each, a received street that I'd won had no stars, no best rig and its first rig. Should the page say so?
- **A link that finds no room leaves the address bar.** With twenty streets, the page says "Delete one, and try again", but the player has to go and find the link again.
- **A reload during a winning storm's first showing gives no star and no best rig.** The rig is kept, so the storm can be run again.

## 2027-01-08, at d852e99

The code is the same as in the review above, so its four bugs are still open. I looked where it didn't: two saves close together, leaving a field without Enter, the report's words, and a phone's scrolling. I used Chromium, with a mouse, keys and an emulated finger.

These went as they should:

- Playing, winning and making a street with storage blocked. A frozen tab that woke after another's edit, and storage cleared from another tab.
- Sharing over plain HTTP. Back and Forward after opening a link and deleting its street. A link with a query before it, or one that arrived during a winning storm or Delete's question. A link with anything after it was refused.
- Shortcuts while a dialog is open, or after the focused button is disabled. Dragging a sign in and out on both heights of picture, in a wide window and on a phone.
- About 1,000 random drags in two tabs of one street, many interrupted by keys or by the other tab's edits, with no panic.

I found no wrong storm or count. I didn't try another browser, a real phone or a screen reader.

### Bugs, worst first

Each starts with nothing saved.

**1. Two windows whose storms end together lose a best rig, or keep the worse one.** It's rare, since they have to end within about 80 ms. With the processor slowed four times, 200 ms was enough.

- Input: Open two windows side by side. In one, give Sani Abacha Street the 6.7 m rig from bug 1 above. In the other, take all four hints on Kroo Town Road. Let both storms play so that the second ends 50 ms after the first, and reload. I timed it with a script.
- Right answer: each street has its stars and its best rig. README.md only warns of two tabs that save "the same street within a few milliseconds", and says that "another tab never replaces it with a worse one".
- What it did: in two runs of three, Sani Abacha Street had two stars and no best rig, with no message. With Skip to the end pressed in both within 5 ms, one street lost its stars in four runs of four. With the second window on Sani Abacha Street's three hints, and skipping 30 to 50 ms after the first, the best rig went from 6.7 m to 8.0 m in three runs of three.

**2. Clicking a trader's button straight after typing can choose the wrong stall, so the next edit goes to it.**

- Input: Make a street from Sani Abacha Street, in a window of 1280 by 800. Type "Fatmata Kamara" in Trader, without pressing Enter, and click the middle of Sorie's button. Set Mark to 99.
- Right answer: Sorie is chosen, and his mark becomes 99. His button was under the pointer when it was pressed.
- What it did: the name was kept, but the buttons moved and the click was lost, so Fatmata's mark became 99. A shorter name, "Bi", loses the click too. Typing 9.0 in Fatmata's From and clicking Sorie leaves Fatmata chosen, and Remove then removes her.

**3. A typed edit is refused with no reason if you leave the field by pressing a button.**

- Input: Make a street from Sani Abacha Street. Type 4.6 in Longest reach, without pressing Enter, and click Sorie, Rig or Let the rain come.
- Right answer: "The longest reach is 0.5 m to 4.5 m.", as it says after a click on another field. README.md has an edit "refused, saying why", and any other longest reach "refused with its limits".
- What it did: it kept 3.0 m and went on with no message, just as it does when the entry is accepted. So it did for Add a sign, for the name "Lumley Beach Road Market" followed by Rig, and on a phone for a mark of 400 followed by a tap on Sorie.

**4. The report says that an awning was unrolling six seconds before its catch was released.**

- Input: Make a street from Sani Abacha Street, and set Sorie's From to 5.2, so that the two tables touch and his post is over Fatmata's peppers. Set Fatmata's reach to 1.4 m and Sorie's bucket position to 5.6 m. Run the storm.
- Right answer: the drops at 6.0 s ran from Sorie's awning while it was rolled up. No awning unrolls before its release, and the replay shows his still on its roll.
- What it did: it said "6.0 s: Sorie's awning spilled 17 drops on Fatmata's peppers while it was still unrolling", and then "12.2 s: Sorie's bucket reached its mark of 45".

**5. On a phone, choosing an incident can show another part of the street.**

- Input: At 390 by 800, run Sani Abacha Street's first storm to its end. Choose the first incident, press Play, and tap the left end of the small picture. While it's playing, choose the last incident, "52 drops ran from Isatu's awning onto Isatu's rice."
- Right answer: the street scrolls to Isatu's rice, as it does when that incident is chosen from the rigging.
- What it did: it paused at 15.7 s on Fatmata's stall, marked "dry", with the incident off the screen. Choosing the same incident again after looking elsewhere doesn't scroll back to it, and nor does pressing the chosen trader's button while rigging.

**6. A press on Add does nothing if the pointer slips by 3 pixels.**

- Input: Make a street. Press Add a sign, move 3, 5 or 9 pixels to the right, and let go, still on the button.
- Right answer: a sign is added, as it is after a slip of 2 pixels. README.md has it go "wherever there's room, unless it's dragged in".
- What it did: it added nothing and said nothing, with a mouse or a finger.

### For the owner to decide

I saw each of these. They could be meant, but they could hurt a player.

- **Ctrl+Z in a field looks like Undo, but doesn't bring back the best rig.** On a street with a best rig, change a mark from 40 to 41, press Enter, and press Ctrl+Z. The browser puts 40 back in the field, while the street keeps 41. Leaving the field makes that a second edit, so the mark is 40, the best rig is gone and Share is refused. Two presses of Undo bring it back. Should Ctrl+Z undo the edit when nothing has been typed since?
- **The report blames the wrong bucket when one long awning covers two tables.** Take the ticket's long rig, and hang Momoh's bucket at 10.5 m and 1.5 m high, where it never fills. Every stall is still dry. Now set Adama's mark to 200. Momoh's rice gets 51 drops because Adama's awning is late, but the report says "Never filled: Momoh's bucket caught 0 of its 20". His own 0.5 m awning would cover only two of his sixteen columns. README.md leaves open which of two causes is given.
- **Damage to a made street's rig costs the whole street, with no message.** With one saved slope changed to 9, the street was missing after a reload, though its layout and best rig were intact. README.md allows that, but the same damage on one of the six only costs its present rig. Should it fall back on its best rig, or say that a street was left out?
