# Reviews

## 2027-01-08, at 90d5d49

One bug was found. Everything here was seen in the built site, in Chromium 156.

### Bug: links that are opened together lose yards, with no message

**Input.** Open two different yards' links at the same moment, each in its own tab of one browser,
as "Open all" does for a folder of bookmarks. Any yards will do, and the shelf may be empty. For
example, keep the ticket's My Corner as "New 0" and as "New 1", put both links on a page, and
Ctrl+click them with no pause in a fresh browser.

**The right answer.** Each tab shows its yard, and both are on the shelf after a reload. README.md
says that opening a link "shelves its yard and opens that", and that "making, opening or removing
one changes no other".

**What it did.** Only one yard was on the shelf. The other's tab showed The First Corner, with no
message. Its link had gone from the address, so a reload didn't bring it back. The player has to
notice, and find the link again. Yards that had been shelved earlier were never lost.

| Links | Already on the shelf | Time between them | Tries that lost a yard |
|-|-|-|-|
| 2 | nothing | none | 7 of 8 |
| 6 | nothing | none | 3 of 3, and only 1 or 2 of the 6 were left |
| 2 | nothing | 0.1 to 1 s | 0 of 16 |
| 2 | 20 copies of My Corner | 0.25 s | 0 of 4 |
| 2 | 12 yards with 20 bowls and a 40 m ride | 0.1 s | 4 of 4 |
| 2 | 20 such yards | 0.25 s | 3 of 4 |
| 2 | 20 such yards | 0.5 or 1 s | 0 of 8 |

These were real tabs, loading side by side and driven through Chromium's DevTools protocol.

### For the owner to decide

README.md allows each of these, but they could hurt a player. The worst is first.

1. **A forgotten tab can wipe the workshop.** Open the empty workshop in one tab. In a second, name a
   yard, lay a lump, finish a test ride and close that tab. The first still shows an empty workshop,
   and one press of Up there replaces all the saved work. Nothing asks, and Undo doesn't bring it
   back. A 6.0 m unfinished ride became 0.1 m in the same way. Links tend to open new tabs, so
   spare ones will be common. Should an idle tab pick up the newer work?
2. **A refused par doesn't stop Keep.** With a 6.1 m test ride, type 100 or 12.5 in Par, and go
   straight to **Keep this yard**. The reason shows, but the same click keeps the yard with a par of
   7 m, and empties the workshop. Mending that takes **Edit a copy** and **Remove**. Should that
   click keep nothing?
3. **A yard that can be won may be too tight for a hand.** Bowls of radius 30 at (450, 366) and
   (450, 434), laid beside a straight test ride, are accepted. A line that's 1 cm off either way
   then hits one, and a phone's pixel is about 2 cm. Should the workshop warn of that?
4. **A full shelf forgets the link that it refuses.** The message says to remove a yard and try
   again, but the link has gone from the address, so a reload does nothing. Should it stay there?
5. **A second pattern in the open yard goes with a reload,** unless it has been hung. Neither its
   tile nor its ride is saved, though an unfinished ride would be.
6. **One damaged tile hides the whole wall,** with no message. The shelf loses only the bad entry.
   It took a save that was edited by hand to show this.

### What else was tried, and held

- **The proved rules, at their edges.** Turns of 59.996° and 60.002°, a lump at 20 and 21 cm, a bowl's
  rim at 4 and 3 cm, reversing where it is and isn't allowed, and the clay drying at 150 m. The tile
  of a 149 m trailer ride kept both bars' lengths to its rounding.
- **Links.** Pars of 0, 100 and just under the ride, a 40 m ride at par 40, an unknown rig, a
  31-character name, 65,535 steps, a full stop on the end, the same link twice, and Back and Forward
  after Remove.
- **Text.** Names with a byte order mark, a tab, a line separator, a right-to-left mark, half an emoji
  and 29 accents on one letter, each through a link and a reload. Blank, fractional, signed and huge
  numbers in Par, Gate and Across.
- **Two things at once.** Typing in a field and going straight to the yard, by mouse, finger and pen,
  or straight to a button. Holding an arrow key against the edge.
- **Saving.** Keeping a yard twice and opening links with the storage full, which warned and kept
  the workshop's work. Replacing the open yard's tile after Undo and Redo. A shelf of 24 yards with
  40 m rides loads in under a second.
- **Hints.** Tracing the hint of a made yard that was ridden by the keys, with a trailer and
  reversing, earned a gilded tile.

Not tried: other browsers, a real phone, and sound.

## 2027-01-08, a second look, at 9094f97

One more bug was found. This review looked where the one above didn't, in the released site, in
Chromium 156. The code is the same, so that review's bug is still open.

### Bug: a key that's held in a number field floods Undo, and can lose the test ride for good

**Input.** Click **Make a yard**, and drag the front wheel straight out of the gate, which is a 6.1 m
test ride. Click in **Entrance**, and hold Up until it goes from 400 to 505. That's 3.5 s at 30
repeats a second. Then click **Undo**.

**The right answer.** One Undo brings back the entrance at 400, and the test ride. README.md says
that "a run of typing, or a held key, is one Undo step", and Help says that "Undo covers edits too".
Holding the mouse on that field's little arrow does work this way, and so does holding a key to move
the ringed piece.

**What it did.** Each repeat of the key was its own step, so one Undo went back 1 cm. Undo keeps 100
steps, so that one press pushed out all that came before it. After 100 Undos the button was
disabled, with the entrance at 405 and no test ride. A reload showed the same.

It happens in the other number fields that were tried, too. These began with the ticket's My Corner.

| Field | Key held | Then | What was left |
|-|-|-|-|
| Entrance | Down, from 620 to 615 | one Undo | 616, and no test ride |
| Entrance | Down, from 620 to 500 | every Undo | 600, and no test ride |
| Gate | Up, from 140 to 150 | one Undo | 149 |
| Gate, after deleting a lump | Up, from 140 to 260 | every Undo | 160, and the lump still gone |
| Across | Up, from 364 to 374 | one Undo | 373 |

The keys were sent through Chromium's DevTools protocol, as one press and its repeats.

### For the owner to decide

1. **The yard and the tiles go blank if the browser's graphics restart,** as they may after a
   driver's reset. This was forced by DevTools' `Browser.crashGpuProcess`. Ten seconds later, the
   whole yard was still empty. A move brought back the bicycle, its tracks and the lumps, but not the
   ground, the wall around it or the shelf's tile. Should the page paint them again by itself?
2. **Looking at a tile can clear the ride that's under way.** In a made yard, **See tile** opens with
   the focus on **Ride it again**. So Enter, and then Enter again to dismiss it, took a 2.9 m ride to
   nothing. Undo brings it back, but Undo steps aren't saved. Should **Close** have the focus there?

### What else was tried, and held

- **Going away and coming back.** A page that Back restored, and a frozen tab that woke, both had the
  yards that were shelved meanwhile. On the restored page, **Edit a copy** asked about newer work.
- **A tab of the version before par,** left open beside this one. It said that it couldn't save, and
  changed no yard, par or tile.
- **Storage that's blocked.** Riding, links and keeping all worked, with a warning.
- **Undo and reloads.** Six runs of 70 random clicks, drags and keys in the workshop, with some keys
  in mid-drag. Undoing all gave the first save, redoing all gave the last, and a reload agreed.
- **Doing it twice.** Double clicks and taps on **Keep this yard**, **Edit a copy** and **Remove**,
  even where **Remove it** opens under the finger. Holding Enter on **Remove**.
- **Keys and pointers.** Down and Backspace behind Help with a piece ringed, keys after the focused
  button has gone, and letting go of the wheel or a piece outside the yard.
- **Text.** Names typed by an input method, up to the limit. Links with a query, `index.html`, `%3D`
  or a broken escape. **Save picture** for names with slashes, dots, emoji and control characters.
- **Size.** A 149 m test ride with a trailer and 32 pieces took under 0.1 s an edit. Hints that begin
  in reverse, or turn back 1,600 times, were painted with no panic.
- **Sound,** by counting the notes that the browser started. Edits, their Undo and Redo, keeping, and
  a ride with Sound off started none, and a ride with it on did.

Not tried: other browsers, a real phone, a screen reader, and how the notes sound.
