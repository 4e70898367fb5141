# The Back Wheel's Story

This is a puzzle game for the browser, set in a potter's yard. You draw where a bicycle's front wheel
goes, and its back wheel cuts the corners. You roll each lump of clay with the wheel that it's marked
for, miss the bowls, and leave by the gate. The ride is then pressed into a tile, which hangs on your
wall and can be saved as a picture.

Eleven yards are puzzles, which bring in a tandem, a trailer and reversing. The twelfth is the open
yard, which is for doodling. You can also make yards of your own, and swap them by link. The game has
no server, and saves everything in your browser.

## How to run it

The game is written in Stet, whose pages are experimental, and it has only been tried in Chromium. You
need `stet`, and node 22.15 or later. Run this command in the project's top folder.

    stet run

It serves the page until you stop it, and prints the page's address.

    Open http://127.0.0.1:8080

Open that address. On a first visit it shows The First Corner, where you can earn the best tile with
the arrow keys alone. Press them as each row says, and check the length on the scorecard beside the
yard. If you miscount, press R to start over.

| First steer | Then pedal | The ride is then |
|-|-|-|
| | Up, 20 times | 2.0 m |
| Left, 9 times | Up, 21 times | 4.1 m |
| Right, 9 times | Up, 25 times | 6.6 m |
| Right, 9 times | Up, 16 times | 8.2 m |
| Left, 9 times | Up, 19 times | 10.0 m |

The back wheel presses both lumps, and the last press takes the bicycle out of the gate. A dialog then
shows your **Gilded tile**, which is hanging on your wall when you close it. You can earn the same with
a mouse or a finger, by dragging the front wheel along the white dashes.

To put the game on a site, run `stet release`, which writes it to site/dist. Serve that by https or
from localhost, since the page needs one of those for the locks that [links](#links) rely on.

## How to play

Drag the front wheel with a mouse or a finger, or ride with the arrow keys. To change your mind,
drag from anywhere on the blue track. To reverse, in a yard that allows it, let go and then push the
front wheel backward. **Hint** chalks a route that works, over the tracks and the bicycle. It has
white dashes to ride forward, a solid pink line to ride backward, and a pink ring at each place to
turn back. **Help** lists the keys.

**Make a yard** opens the workshop. There, **Ride** is for a test ride, and **Lump** and **Bowl** lay
a piece where you press, or at a place that you type. Drag a piece to move it, or choose it under
**Move**. The arrow keys move the ringed piece by 1 cm, or 10 with Shift, and Delete or the bin
removes it. Type a **Par** to make the star for a short ride harder or easier to earn, or leave it
blank for the usual one. **Keep this yard** puts it on your shelf, below the wall. Open a yard there
for **Copy link**, **Edit a copy** and **Remove**.

## The rules

### From SPEC.md

- The wheels stay one frame length apart, which is 110 cm, or 170 cm on the tandem.
- The back wheel never slides sideways.
- Each lump counts once, and only for the wheel that it's marked for. Any other wheel smudges it, but
  the right one can still press it.
- A turn beyond the steering limit stops the ride at that point. The limit is 60°, and it's on the
  handlebars, so a drawn corner of up to 78° is rounded off.

### Riding

- A yard is 8 m square, and its wall keeps each wheel 36 cm from the edge. The gate is 120 cm wide,
  and opens once every lump is pressed.
- The front wheel aims at the line 16 cm ahead of it, so that a shaky hand isn't a sharp turn.
- A wheel touches things only where it meets the ground, so the frame passes over bowls. A wheel is
  over a lump within 20 cm of its middle, and hits a bowl under 4 cm from its rim.
- A ride stops at a bowl, the wall or a shut gate, if it reverses where that isn't allowed, if its
  trailer folds past a right angle, or after 150 m. It can then be wound back and tried again.
- The step that ends a ride isn't taken, so the one into the gateway presses and hits nothing.
- In the workshop and in made yards, each step's heading is rounded by under 0.003° before it's
  ridden, so that a link holds the ride exactly. In the twelve yards it isn't rounded.

### Yards and hints

- No yard is locked. The page opens on one of the twelve, even after a reload in a made yard or the
  workshop.
- Yards 9 to 11 each have a lump in a bay of bowls, and a hint that reverses for at least 1.5 m.
- In the twelve yards, tracing the hint exactly earns both stars, in one line or letting go wherever
  it turns back. So do at least 9 in 10 shaky tracings, which are off by a 2 cm sine wave along each
  axis.
- A made yard's hint shows how to draw its maker's ride, but the yard may be too tight for a hand.
- Made yards have no puddles.

### Tiles

- A ride earns one star for no smudges, and one for being no longer than par. No stars make a
  terracotta tile, one a glazed tile, and two a gilded one. The open yard's is always gilded.
- Each puzzle keeps its best tile. The twelve yards' tiles hang on the wall and show their numbers,
  and a made yard's hangs on the shelf and shows its name.
- The open yard's first tile hangs by itself. After that, it changes only by **Hang this one
  instead**, which is offered with any other tile there, and doesn't have the focus when the dialog
  opens. A tile that wasn't hung goes with a reload.
- A finished ride can show its own tile, hung or not, until its yard is left. Undo and Redo don't
  open that tile.
- Enter on a made yard's tile starts the ride over, which Undo takes back.

### Undo

- Undo keeps up to 100 steps, of riding and of edits alike. They aren't saved.
- A run of typing is one step. So is a held arrow key, on the yard or in any field, and so is a held
  Backspace. Separate presses are separate steps.

### The workshop

- The workshop begins with a bicycle, no reversing, no pieces, a blank **Par**, and the entrance and
  gate 400 cm down. After that, **Make a yard** goes back to the work that was left there.
- A name has 1 to 30 characters, and spaces alone are no name. It's kept as it's typed, and its
  characters are Unicode code points, so some emoji count as several.
- The entrance and the gate are each 100 to 700 cm down.
- There are up to 12 lumps, each for one of the rig's wheels, and up to 20 bowls, of radius 20 to
  60 cm. A piece lies on whole centimeters, wholly 36 cm or more from the yard's edge, and overlaps no
  other. No wheel starts over a lump or hitting a bowl. A dragged piece is judged where it's put down.
- After each edit, the test ride is judged again from its start. If it's stopped early, clearing the
  way brings back the rest, unless it has since been ridden on or wound back. A new rig or entrance
  clears it. It hangs no tile.
- Keeping a yard needs a name, a lump, and a test ride that finishes with no smudge, within 40 m and
  within its par. It opens the yard for play, and empties the workshop, unless the shelf couldn't be
  saved or another tab has since saved other work there.

### Par

- **Par** takes whole meters from 1 to 99, and ignores spaces around them. A blank means the usual
  par, which is the maker's ride plus a tenth, rounded up to whole meters. Typing the usual par makes
  the same yard as leaving it blank.
- Setting or clearing it is an edit that keeps the test ride. Riding and other edits leave it as it
  was typed. **Edit a copy** brings it along, or leaves the field blank if it's the usual one.
- The field takes a par that's shorter than the test ride, but the yard can't be kept with it, since
  its maker's ride has to earn both stars. The page asks for a shorter ride or a higher par. A link
  or a save that has such a par counts as a yard that couldn't have been kept.
- The workshop's scorecard measures the test ride against the typed par, if that's under 40 m.
- A yard has the same par for everyone who opens its link.

### Refused edits and entries

- A typed number counts on Enter, or on leaving its field.
- An edit that would break one of the workshop's limits is refused, and so is a par that **Par**
  doesn't take, and a fraction or a blank in a field of centimeters. The page gives the reason,
  nothing changes, and the field goes back to what it was.
- A yard is never kept, nor a piece laid, with another number than the one in its field when the press
  began. So a click or a tap on **Keep this yard** or **Lay it here**, straight from a refused entry,
  only gives the reason. Such a press on the yard lays a lump, but not a bowl, which takes its radius
  from a field. The next press acts on what the fields then show.

### The shelf

- The shelf holds 24 yards, and drops nothing to make room.
- A yard with the same name, layout, ride and par is never shelved twice. Two layouts are the same
  only if their pieces were laid in the same order.
- Every yard on the shelf can be won, whatever a link or a save says, since its maker's ride earns
  both stars there. A saved yard that couldn't have been kept is left off the shelf, with no message,
  and the others stay.
- A kept yard never changes, and has its own best tile and unfinished ride. Making, opening or
  removing one changes no other.
- **Remove** asks first, and takes the yard's tile and ride. Any tab that has the yard open goes back
  to the twelve.
- **Edit a copy** asks if it would replace other work.

### Links

- A link has at most 8,000 characters.
- Opening a link shelves its yard and opens that, with Hint off, or else gives a message that says
  why not. A link that's damaged, or whose yard couldn't have been kept, changes nothing.
- That goes for links that are opened together in several tabs too. If the shelf fills, any of them
  may take the last places. The tabs take turns by the browser's locks, so the page needs https or
  localhost. Over plain http, links that are opened together can still lose a yard.
- A link is taken out of the address once it's been shelved or refused, so one that a full shelf
  refused has to be opened again.

### Two tabs

- A move in the workshop never replaces saved work that its tab hasn't shown. When another tab changes
  the work, this one shows that, and its older Undo steps go. A move that's under way when the work
  arrives is dropped, and so is one that's made just before its tab hears of it. Only if two tabs save
  at the same moment does the last one win.
- If two tabs ride one yard outside the workshop, the one that moved last is kept.

### Saves

- The browser saves the wall, the shelf, the workshop's work and each yard's unfinished ride. That
  ride is saved after every move, and is there again on coming back.
- Earlier saves and links still open. A yard that was kept or shared before par could be chosen has
  the same par, tile, unfinished ride and link as it had. If a yard's lumps or bowls have moved since
  a save, its tile keeps its tracks and stars, but is stamped with today's lumps and bowls, and its
  unfinished ride opens as far as any bowl that's in its way.
- A browser gives the page about 5 MB. A full shelf with 40 m tiles and rides takes about 2 MB. Rides
  of nearly 150 m all over it wouldn't fit, and the page says so when it can't save.
- A save that's damaged by hand isn't salvaged. One bad tile makes the whole wall show as bare, with no
  message, and the next tile moves the old text to the key "wall.unread". Unfinished rides and the
  workshop's work go the same way.

### The screen and the sounds

- A notice never covers the yard, which doesn't move when one comes or goes. It stands in for the
  story, or on a phone for the tip if the story has been scrolled away. While it shows, no label hides
  a lump or the front wheel.
- The reason for a refusal is a toast, which comes up at the top of the window if it would otherwise
  cover the button that was just pressed. A toast may briefly cover part of a small phone's yard.
- If the browser's graphics restart, the page needs a reload.
- Opening a yard is silent. So are an edit, its Undo and its Redo, and the arrival of another tab's
  work. Any other Undo or Redo that presses a lump or ends the ride makes that sound.

## What's proved

`stet prove` proves the claims in the code, for every input. The proofs cover the rules, which work
on the ride, the wall and the shelf that one tab holds. That the page uses those rules, shows their
answers, and saves and loads them is only tested, unless a line below says otherwise. So no proof
says that saved work is safe.

### Rides

A ride is a list of steps. These hold for every ride, in any yard, including a made one. The claims
measure distances, angles and contact by site/src/rules.stet, which has its own numbers and calls
none of the game's code.

- The wheels are a frame length apart, and a trailer is a tow bar behind, to a millionth of a
  centimeter.
- The back wheel and the trailer never slide sideways, even in reverse. In each step they move only
  along the way that they point at its end, to a millionth of a centimeter.
- A step moves the front wheel 2 cm, and no other wheel more than 2.01 cm.
- No step is beyond the steering limit. Asking for one stops the ride where it stands, and a ride
  that has ended rolls no further.
- No step puts a wheel in a bowl or the wall, folds the trailer past a right angle, or reverses
  where that isn't allowed. Any other step is taken, up to the limit of 150 m.
- A ride finishes when, and only when, its front wheel is steered into the gateway with every lump
  pressed.
- The reason for a stop is true, down to which wheel and which bowl. If several are true, it's one of
  them.
- A lump counts once, when its own wheel has been over it. It's smudged when, and only when, another
  wheel has.
- Following a drawn line always comes to an end, and changes none of the earlier track. Unless the
  ride ends first, the front wheel gets within 16 cm of the line's end. The way that it takes there
  is only tested.
- A press within 48 cm of the front wheel costs no track, unless the ride has stopped. If a press
  further away winds the ride back, it's to a place within 22 cm of that press.
- Whatever a save says, a resumed ride keeps all these rules, isn't finished, and can't change a
  puzzle's layout or rig.

### Tiles

- Only a finished ride makes a tile. It has that ride's length, and each wheel's place at the start,
  at every third step and at the end, to the millimeter.
- A tile has one star if nothing was smudged, and one if the ride is within par, and gets them no
  other way. Its stars decide whether it's terracotta, glazed or gilded.
- Hanging a puzzle's tile keeps the one with more stars, and then the shorter, so it never costs the
  wall a tile or a star. A ride in the open yard hangs its tile only if that place is bare. Neither
  touches another yard's tile.
- **Hang this one instead** replaces the open yard's tile and no other. Only the part of the page
  that has that button can ask for this.

### Made yards

The claims take the limits from site/src/layout_rules.stet. A test ride is stored as a list of steps,
and is ridden again from those. That this gives the ride that its maker drew is only tested.

- No edit, link or save can give a yard a layout that breaks the limits, or that starts a wheel over a
  lump or hitting a bowl. A new layout that's within the limits is always accepted in the workshop.
- Changing the layout keeps every stored step of the test ride, except that a new rig or entrance
  clears it.
- Setting or clearing the par keeps the name, the layout and the test ride. Changing any of those
  keeps the par.
- A yard can be kept when, and only when, it has a name and a lump, and its test ride finishes with no
  smudge, within 40 m and within any par that was set.
- A kept yard's par is the one that was set, or else its test ride plus a tenth, rounded up. Typing
  the usual par stores the same par as leaving it blank.
- Every yard on the shelf has a ride that earns a gilded tile, whatever its par. That doesn't mean
  that a hand can repeat it, since it may pass a bowl with no room to spare.
- The shelf has at most 24 yards, and no two with the same name, layout, stored steps and par. It
  refuses a yard only when it's full and that yard is new. A new yard has no tile, and adding it
  changes no other.
- A made yard keeps its better tile. Hanging that tile, or removing the yard, changes no other yard or
  tile, as long as their ids differ. That different yards get different ids is only tested. An id is
  128 bits of a SHA-256 of the yard's link.
- The page's **Remove** acts only after a question has been answered with yes. That it asks about
  the right yard, and that no yard leaves the shelf in another way, aren't proved.

### Panics

Starting a ride, following a line, taking a step, winding back and pressing a tile can't panic, with
one exception. The prover can't follow a sine or a cosine, so every step checks that its heading
gives a direction of length 1, and panics if it doesn't. Only a huge angle is known to fail that, and
a save that has one is refused. Nothing is proved about a step that fails the check, or about panics
in the rest of the page.

## What's only tested

`stet test` runs the tests, many of which need Chromium. `stet test --scripts` also runs
test/links_together.mjs, which opens links side by side in real tabs of the built site. The tests check
each of these on examples, and no proof covers them.

### Rides and yards

- The tracks agree with the exact tractrix, and with the circles that Pythagoras gives.
- A ride starts where it should, and in the twelve yards no wheel starts in a bowl or on a lump.
- A drawn line or a key sends the front wheel the right way, and a press finds the nearest track.
- Exact and shaky tracings of each hint earn both stars, and three of the hints back into a bay. No
  test says that a bay's lump can't be reached without reversing.
- Drawing through every point of a made yard's hint repeats its maker's ride.
- The open yard has no lumps to smudge.
- The example above earns its gilded tile.

### Making and sharing a yard

- The test ride that's shown is exactly the one that's saved, kept and shared.
- **Par** accepts what the rules say, typing the usual par makes the very same yard as a blank, and
  **Edit a copy** brings the par along.
- Each refusal gives the right reason. A press that comes straight from a refused entry keeps no yard,
  and lays no piece that needs a field's number.
- **Edit a copy** asks before it replaces other work.
- A yard comes back from its link and its save with its par, and a damaged link is noticed. The largest
  yard takes under 6,000 characters of a link, which leaves the rest for the page's address.
- Links that are opened together each end with their yard or a message.

### Saving

- An unfinished ride is saved, and comes back exactly as it was.
- The page keeps a ride with its own level, and hangs its tile when it finishes.
- The offer to replace a tile shows when it should, waits for its button, and doesn't take the focus.
  The page changes the saved wall in no other way.
- The workshop shows the saved work between moves, and no move replaces another tab's.
- Making, opening and removing a yard leave the wall, the workshop and other yards' unfinished rides
  alone, and a removed yard's ride goes with it.
- A yard from before par could be chosen keeps its par, tile, unfinished ride and link. The test opens
  what that version saved and shared, which is in site/src/before_par.

### The page

- The yard and the tile are in view and sharp, in windows from 320 by 480 or 568 by 280 up.
- A notice is off the yard, and in view whenever the whole yard is.
- Drawing, touch, the keys, Undo and two tabs work as the rules say, and the scorecard and the notices
  show the right things.
- Sample pixels of the yard, the hint and the tile have the right colors.
- The right sounds are made at the right times. No test hears how they sound.

## The code

The page is in site/src, and begins at app.stet. `stet run --watch` serves it afresh after each edit.

| Part | Files |
|-|-|
| The rules | vector, trailing, rig, yard, ride, line, level, tile, wall, draft |
| The rules of made yards | layout, fault, notch, design, made, link, shelf |
| What the claims measure by, and lemmas | rules, layout_rules, trailing_lemmas |
| The yards and their hints | levels, levels/, route |
| The state of play | game, undoing, yards, tiles, hints, sounds |
| The state of the workshop | workshop, pieces, entries |
| The saves | saved_wall, saved_drafts, saved_work, shelving, turns |
| The views | app, yard_view, notice, tile_view, wall_view, shelf_view, rack_button, workshop_view, uncovered_button, scorecard, controls, help, words |
| Painting on the canvas | paint/, sharpness |

In the code, a *design* is a made yard's name, layout, test ride and par, and the *work* is the design
that the workshop has saved. A yard is *kept* when it's put on the shelf. The wall and the shelf are the
two *racks*. A *draft* is what's saved of an unfinished ride, and a *move* is one step of Undo.

The tests of x.stet are in x.tests. Three subjects span several files, and have par.tests,
sharing.tests and old_saves.tests. The tests share what's in sample_yards.tests, ride_helpers.tests,
page_helpers.tests and workshop_helpers.tests.

The page uses Stet's look, icons, dialog, toasts, shortcuts and extra/undo. It leaves these parts out.

- The reason for a stop isn't one of the **toasts**, since it has to stay up until it's dealt with, and
  keep clear of the yard.
- The wall doesn't use **tabs**, since it's a grid, and the arrow keys ride the bicycle.
- The yard isn't **zoomable**, since all of it is always in view, and a drag draws.
- There are no **tooltips** or **menus**, since the few buttons are all in sight, and say what they do.
