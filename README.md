# Pogo Across the Creek

A one-button game in HTML and SVG. A child on a pogo stick crosses a creek, takes a lunchbox from
the dog, and comes back. It's written in Stet, whose pages are experimental, and has only been tried
in Chromium.

    stet run --watch    # serves it at http://127.0.0.1:8080, and needs Node 22.15 or later
    stet test           # runs the tests, some of them in Chromium
    stet prove          # proves the claims
    stet release        # writes the site to site/dist

## How to play

On each landing, three pins light up in turn. Tap the creek or the meter, or press Space, while the
one that you want is lit. **Early** shortens your stride by one, **Square** keeps it, and **Late**
lengthens it. Mossy stones sink as you leave them, so save enough for the way back.

A splash rewinds to the last landing that still had a way home, and replays it beside a ghost who
gets it right. You can try again from there, with or without a guide.

There are twelve named creeks, and then wild ones without end. Each has three stars: for no
splashes, for no missed presses, and for the fewest bounces possible. Stars, the pace and the sound
setting are kept in the browser. P pauses, R starts over, C lists the creeks, M mutes and ? explains.

## What was decided where the brief is silent

- Strides go from 0 to 6. Early at 0 and late at 6 keep the stride.
- The child starts at 0, bouncing on the spot, so there's time to plan. Those bounces aren't counted.
  It works on a bare stone too, but a mossy one sinks.
- Only the first press of a landing counts, and one in midair is ignored. With no press the stride is
  kept, but the child wobbles, which costs a star.
- The first landing on the far bank collects the lunchbox and turns the child round, at the same
  stride. The first landing on the near bank after that ends the trip.
- Trying again from a replay undoes the later bounces, and raises only the stones that they sank.
- Leaving the window or opening a dialog pauses a trip. Resuming takes that bounce again. A press
  that was made before the pause stays chosen, since only the first press of a landing counts.
- A creek's stars can be won on different trips.

## What's proved

These hold for every creek and every series of presses. The claims are in site/src/rules/.

- **Every stride is a whole number, and differs from the one before by at most one.** Early, square
  and late change it as described above, and the child moves exactly that far. A bounce sinks the
  mossy stone that it leaves, and changes no other. (landing.stet, trip.stet)
- **Every creek has a round trip.** A creek can't be made without one, and none is shorter than its
  par. A layout is refused only if it has no round trip. (creek.stet)
- **The search for a way home is exact.** It always ends, a route that it finds works, and if it
  finds none then there is none. (route.stet)
- **The replay's landing is the point of no return.** With the stones that had sunk by then, there's
  a way home from it, and from no later landing of the trip. Trying again goes back to just that
  landing. (trip.stet)
- **The replay's advice is right.** It lists exactly the presses that keep a way home. There's always
  at least one, and the one that the player made is never among them. (review.stet)
- **Recording a trip adds its stars, and takes none away.** (progress.stet)

## What's only tested

- The timing: which window a press falls in, wobbles, paces and pauses.
- That the buttons and keys call the proved rules as they should.
- The reason that a replay gives for a splash, the guide's ticks, the gaps' numbers, and which stars
  a trip earns.
- That each named layout is accepted, and that the maker of wild creeks finishes. That's tried up to
  creek 59.
- All that's drawn, written or saved. Page tests play whole trips, and read back the stones, the
  pins, the meter, the map and the replay.
- The search is also compared with a plain one that shares none of its code, on small creeks.

The tests check when a sound is asked for, but not how it sounds.

## The code

| In site/src/ | What it has |
|-|-|
| rules/ | The game, with no vars or views: bounces, the search, creeks, timing and stars |
| picture/ | The SVG. shot.stet and pose.stet work out each instant, and the rest draw it |
| panels/ | The meter, the map, the words beside them, the toolbar and the dialogs |
| game.stet | The state, the frame loop and the player's actions |

It uses Stet's look, icons, dialog, tooltips and shortcuts. Space is handled outside the shortcuts,
since it's sometimes the pogo stick's and sometimes a button's, and mustn't repeat when it's held.
