# The Back Wheel's Story

A puzzle in a potter's yard. You draw where a bicycle's front wheel goes, and its back wheel cuts
the corners. Roll each lump of clay with the wheel that it's marked for, miss the bowls, and leave
by the gate. The ride is then pressed into a tile, which hangs on your wall and can be saved as a
picture. Eleven yards bring in a tandem, a trailer and reversing, and the twelfth is for doodling.

It's written in Stet, whose pages are experimental. It has only been tried in Chromium.

    stet run --watch    # serves the page, and prints its address
    stet prove          # proves the claims
    stet test           # runs the tests, many of which need Chromium
    stet release        # writes the site to site/dist

## How to play

Drag the front wheel with a mouse or a finger, or ride with the arrow keys. To change your mind,
drag from anywhere on the blue track. To reverse, in a yard that allows it, let go and then push the
front wheel backward. **Hint** chalks a route that works, and **Help** lists the keys.

## The rules

These are from SPEC.md.

- The wheels stay one frame length apart, which is 110 cm, or 170 cm on the tandem.
- The back wheel never slides sideways.
- Each lump counts once, and only for the wheel that it's marked for.
- A turn beyond the steering limit, which is 60°, stops the ride at that point.

The spec left these open.

- A ride also stops at a bowl, the wall or a shut gate, if it reverses where that isn't allowed, if
  its trailer folds past a right angle, or after 150 m. It can then be wound back and tried again.
- A wheel touches things only where it meets the ground. The frame passes over bowls.
- The wrong wheel smudges a lump, but the right one can still press it.
- A ride earns one star for no smudges, and one for being no longer than par. No stars make a
  terracotta tile, one a glazed tile, and two a gilded one. The open yard's is always gilded.
- The wall keeps each yard's best tile, and the open yard's newest. It's saved in the browser, but
  an unfinished ride isn't, and is lost on leaving its yard. No yard is locked.
- The front wheel aims at the line 16 cm ahead of it, so that a shaky hand isn't a sharp turn.

## What's proved

A ride is a list of 2 cm steps. These hold for every step of every ride (site/src/ride.stet).

- The wheels are a frame length apart, and a trailer is a tow bar behind, to a millionth of a
  centimeter.
- The back wheel and the trailer move only along the way that they point at the end of the step, to
  within a millionth of a centimeter. That includes reversing.
- No step is beyond the steering limit. Asking for one stops the ride where it stands, and a ride
  that has ended rolls no further. Measuring the angle is only tested.
- The count of pressed lumps is the number of the yard's lumps that their own wheel has been over,
  and a ride only finishes with all of them pressed. Whether a wheel is over a lump is only tested.
- No step puts a wheel in a bowl or the wall, and until the clay dries, a step that nothing forbids
  is taken. Whether a place is in a bowl or the wall is only tested.

It's also proved that only a finished ride makes a tile, and that hanging a puzzle's tile never
costs the wall a tile or a star.

The proofs say nothing about a call that panics. They need the wheels to be within 20 m of the
yard's corner and not on top of each other, which is checked on every call.

## What's only tested

- The tracks agree with the exact tractrix, and with the circles that Pythagoras gives.
- Each yard's hint finishes it with both stars.
- How a drawn line becomes steps, and how stars are awarded.
- The page: drawing, touch, the keys, Undo, saving, the scorecard, and sample pixels of the yard and
  the tile.

The sounds run during the tests, but nothing checks how they sound.

## The code

Everything is in site/src.

| Part | Files |
|-|-|
| The rules | vector, trailing, rig, yard, ride, line, level, tile, wall |
| The yards and their hints | levels, levels/, route |
| The state | game, sounds |
| The views | app, yard_view, tile_view, wall_view, scorecard, controls, help, words |
| Painting on the canvas | paint/ |

It uses Stet's look, icons, dialog, shortcuts and extra/undo. It leaves these parts out.

- **toasts,** since the reason for a stop has to stay up until it's dealt with, and keep clear of the
  wheel.
- **tabs,** since the wall is a grid, and the arrow keys ride the bicycle.
- **zoomable,** since the whole yard is always in view, and a drag draws.
- **tooltips** and **menus,** since the few buttons are all in sight, and say what they do.
