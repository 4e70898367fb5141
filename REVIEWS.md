# Reviews

## 2027-01-08, at 90d5d49

One bug was found. Everything here was seen in the built site, in Chromium 156.

### Bug: links that are opened together lose yards, with no message

**Input.** Open two different yards' links at the same moment, each in its own tab of one browser,
as "Open all" does for a folder of bookmarks. Any yards will do, and the shelf may be empty. For
example, keep the ticket's My Corner as "New 0" and as "New 1", put both links on a page, and
Ctrl+click them with no pause in a fresh browser.

**The right answer.** Each tab shows its yard, and both are on the shelf after a reload. README.md
says that opening a link "shelves its yard and opens that", and that "making, opening or removing
one changes no other".

**What it did.** Only one yard was on the shelf. The other's tab showed The First Corner, with no
message. Its link had gone from the address, so a reload didn't bring it back. The player has to
notice, and find the link again. Yards that had been shelved earlier were never lost.

| Links | Already on the shelf | Time between them | Tries that lost a yard |
|-|-|-|-|
| 2 | nothing | none | 7 of 8 |
| 6 | nothing | none | 3 of 3, and only 1 or 2 of the 6 were left |
| 2 | nothing | 0.1 to 1 s | 0 of 16 |
| 2 | 20 copies of My Corner | 0.25 s | 0 of 4 |
| 2 | 12 yards with 20 bowls and a 40 m ride | 0.1 s | 4 of 4 |
| 2 | 20 such yards | 0.25 s | 3 of 4 |
| 2 | 20 such yards | 0.5 or 1 s | 0 of 8 |

These were real tabs, loading side by side and driven through Chromium's DevTools protocol.

### For the owner to decide

README.md allows each of these, but they could hurt a player. The worst is first.

1. **A forgotten tab can wipe the workshop.** Open the empty workshop in one tab. In a second, name a
   yard, lay a lump, finish a test ride and close that tab. The first still shows an empty workshop,
   and one press of Up there replaces all the saved work. Nothing asks, and Undo doesn't bring it
   back. A 6.0 m unfinished ride became 0.1 m in the same way. Links tend to open new tabs, so
   spare ones will be common. Should an idle tab pick up the newer work?
2. **A refused par doesn't stop Keep.** With a 6.1 m test ride, type 100 or 12.5 in Par, and go
   straight to **Keep this yard**. The reason shows, but the same click keeps the yard with a par of
   7 m, and empties the workshop. Mending that takes **Edit a copy** and **Remove**. Should that
   click keep nothing?
3. **A yard that can be won may be too tight for a hand.** Bowls of radius 30 at (450, 366) and
   (450, 434), laid beside a straight test ride, are accepted. A line that's 1 cm off either way
   then hits one, and a phone's pixel is about 2 cm. Should the workshop warn of that?
4. **A full shelf forgets the link that it refuses.** The message says to remove a yard and try
   again, but the link has gone from the address, so a reload does nothing. Should it stay there?
5. **A second pattern in the open yard goes with a reload,** unless it has been hung. Neither its
   tile nor its ride is saved, though an unfinished ride would be.
6. **One damaged tile hides the whole wall,** with no message. The shelf loses only the bad entry.
   It took a save that was edited by hand to show this.

### What else was tried, and held

- **The proved rules, at their edges.** Turns of 59.996° and 60.002°, a lump at 20 and 21 cm, a bowl's
  rim at 4 and 3 cm, reversing where it is and isn't allowed, and the clay drying at 150 m. The tile
  of a 149 m trailer ride kept both bars' lengths to its rounding.
- **Links.** Pars of 0, 100 and just under the ride, a 40 m ride at par 40, an unknown rig, a
  31-character name, 65,535 steps, a full stop on the end, the same link twice, and Back and Forward
  after Remove.
- **Text.** Names with a byte order mark, a tab, a line separator, a right-to-left mark, half an emoji
  and 29 accents on one letter, each through a link and a reload. Blank, fractional, signed and huge
  numbers in Par, Gate and Across.
- **Two things at once.** Typing in a field and going straight to the yard, by mouse, finger and pen,
  or straight to a button. Holding an arrow key against the edge.
- **Saving.** Keeping a yard twice and opening links with the storage full, which warned and kept
  the workshop's work. Replacing the open yard's tile after Undo and Redo. A shelf of 24 yards with
  40 m rides loads in under a second.
- **Hints.** Tracing the hint of a made yard that was ridden by the keys, with a trailer and
  reversing, earned a gilded tile.

Not tried: other browsers, a real phone, and sound.
