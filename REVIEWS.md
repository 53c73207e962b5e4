# Reviews

## 2027-01-08, at 289aa8a

I read the rules, the state and the views, and tried the page in Chromium, with a mouse, keys and a finger.

These went as they should:

- On 40 generated streets, the page's counts were those of the rules run outside it, the soakings added up to the wetness, and no drop was lost.
- Links with the largest and least numbers, 3,000 gutters, a name of 21 emoji or no readable puzzle were refused. Names with 20 emoji or with control characters arrived, and outlasted a reload.
- Sharing a street, deleting it, opening its link twice, winning it and copying it. Deleting a street in one tab during another's storm. Full storage, which the page warns of.
- Six 4.5 m awnings with six gutters and signs at the slowest pace, on a phone's screen. Adding each kind of thing to 3,000 generated streets. 400 random steps on a made street, with no panic.

I found no wrong storm, count or star. I didn't try another browser, or two saves within a few milliseconds.

### Bugs, worst first

Each starts with nothing saved.

**1. Choosing an incident while editing lets you change the street without seeing it change, and lose its best rig.**

- Input: Make a street from Sani Abacha Street, and press Rig. Set Fatmata's reach to 2.3 m, Sorie's to 2.3 m with his bucket at 5.4 m and 1.8 m high, and Isatu's to 2.1 m with her bucket at 9.0 m. Run the storm to its end and go back, so that the best rig is 6.7 m. Press Edit, and choose the second incident in the report. Drag Sorie's stall 0.5 m to the right. Press Ctrl+Z, and then Delete.
- Right answer: either the replay shows and nothing can be edited, or the editor shows the street as it's edited, with Undo. README.md has each edit as one step to undo, and nobody would want to save edits that the picture doesn't show.
- What it did: the editor's handles lay over the replay, and still worked. The drag was saved and dropped the best rig, while the stall stayed where it was in the picture. There was no Undo button, and Ctrl+Z did nothing. Delete removed Sorie's stall from the saved street, while the picture still showed him. The only signs were the handles' outlines, and the report's "This storm was before your latest changes." Undo works again after Back to the rigging. But when I opened another street after the drag, the best rig was gone for good, and Share was refused.

**2. Starting a drag while a field is being typed in loses the typing or the drag.**

- Input: Make a street from Sani Abacha Street. Type "Binta" in Trader, without pressing Enter, and then do one of the three things below.
- Right answer: Fatmata becomes Binta, as she does after a tap or a click elsewhere, and the drag does what it always does. README.md has a new sign go wherever there's room "unless it's dragged in".
- What it did:
  - Dragging Sorie's stall, or the gutter, with a finger moved it, but the name was thrown away with no message. So was a mark of 99.
  - Dragging Add a sign to 12.0 m with the mouse kept the name, but put the sign at 6.5 to 7.4 m. After Enter, the same drag puts it at 11.5 to 12.4 m.
  - Dragging Sorie's stall 0.5 m with the mouse kept the name, but the stall didn't move.

**3. The plan doesn't warn of a tip inside something if the awning slopes up.**

- Input: On Kroo Town Road, set Alusine's height to 2.6 m and his slope to 20% up, and leave his reach at 2.2 m. His tip is then in the middle of the COOKERY sign. So it is at 2.8 m and 10% up.
- Right answer: "Would run into the COOKERY sign.", as it says for 3.0 m and level, and for 3.2 m and 10% down. README.md says "The plan says so if a tip would be inside a bucket, goods, a fixture or the road."
- What it did: it said "Fully open, it drips on the road." In the storm, the awning stopped against the sign after 1.2 m.

**4. Undoing a move past a neighbor chooses the neighbor, so the next key edits the wrong thing.**

- Input: Make a street from Sani Abacha Street. Add a sign, and set its Top to 2.0 and its From to 1.2. With the focus on the sign's handle, press Right, Ctrl+Z and Down.
- Right answer: the sign goes down to 1.9 m, since nothing else was chosen. A thing stays chosen when it passes a neighbor on the way out.
- What it did: Ctrl+Z put the sign back, but chose the gutter and gave it the focus. Down then lowered the gutter to 3.5 m. Likewise, setting Fatmata's From to 9.0 and pressing Undo leaves the fields on Sorie.

### For the owner to decide

README.md allows each of these, but they could hurt a player. I saw each one.

- **A made street's best rig is easy to lose for good.** Changing a mark by one drops it without asking, and only Undo brings it back. Undo is forgotten on a look at another street, or when another tab moves one slider on this one. Should the dropped rig be kept, and count again if it's still dry?
- **One damaged character can cost every star, with no message.** The stars of the six and of all received streets are one text, as are their rigs and their best rigs. With the last character cut from each, a received street that I'd won had no stars, no best rig and its first rig. Should the page say so?
- **A link that finds no room leaves the address bar.** With twenty streets, the page says "Delete one, and try again", but the player has to go and find the link again.
- **A reload during a winning storm's first showing gives no star and no best rig.** The rig is kept, so the storm can be run again.
