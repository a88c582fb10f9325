# Pogo Across the Creek

A one-button game in HTML and SVG. A child on a pogo stick crosses a creek, takes a lunchbox from
the dog, and comes back. It's written in Stet, whose pages are experimental, and has only been tried
in Chromium.

    stet run --watch    # serves it at http://127.0.0.1:8080, and needs Node 22.15 or later
    stet test           # runs the tests, some of them in Chromium
    stet prove          # proves the claims
    stet release        # writes the site to site/dist

## What a player can count on

Times are for the usual pace, and scale with it.

- **A replay gets seen.** Until it has first shown the child taking off from the last chance, which
  takes 2.5 seconds, neither Space nor the meter leaves it, whichever button has the focus. Those
  presses aren't kept for later. Its three buttons work at once by click, tap or Enter, and Space
  still resumes from a pause.
- **A click or a tap on the toolbar leaves Space as it was,** to resume, try from here or go on from the
  result. It doesn't move the focus, and nor does one on "Keep this creek". A button that's reached
  by Tab takes Space while the game is waiting.
- **A press that's just too late says so.** Less than 250 ms after taking off from a landing that had
  no press, it's "Too late!", even on the spot or on the way into the water. It counts for nothing,
  and any wobble stands. A bounce that begins by starting, resuming or trying again follows no
  missed landing.
- **Choosing the creek that's being played keeps the trip,** or its replay, and only closes the list.
  Once the child is home, it starts afresh.
- **A miss isn't shown as a choice.** If the last chance had no press, the replay's reason begins "You
  missed the press.", and no window or pin is shown as chosen. Later misses don't change the words.
- **Trying again forgives the wobbles of the bounces that it undoes,** including a miss at the last
  chance itself. Earlier wobbles stay, and so does every splash.
- **When the replay blames the moss that sank, it marks the stones,** in the scene and on the map.
  Raising just those would give a way home from the landing after the mistake, with none to spare.
  The mark is a diamond, and the scene points toward any that are out of view.
- **The smallest screens are 360 × 640 upright, and 568 × 320 on their side.** From those sizes up,
  the words, the buttons and the meter fit without scrolling, the numbers can be read, the map's
  stones and numbers stand apart, and the result leaves the cheering child in view. The child's head
  stays clear of the toolbar on the highest bounce. The list of creeks, the help and the builder's
  spots scroll within their dialogs. Those spots are at least 32 pixels each way, and the verdict
  stays in view. So does the list's Close button, however far the list is scrolled.

## How to play

On each landing, three pins light up in turn. Tap the creek or the meter, or press Space, while the
one that you want is lit. **Early** shortens your stride by one, **Square** keeps it, and **Late**
lengthens it. Mossy stones sink as you leave them, so save enough for the way back.

A splash rewinds to the last landing that still had a way home, and replays it beside a ghost who
gets it right. You can try again from there, with or without a guide.

There are twelve named creeks, and then wild ones without end. Each has three stars: for no
splashes, for no missed presses, and for the fewest bounces possible. Stars, the pace and the sound
setting are kept in the browser. P pauses, R starts over, C lists the creeks, M mutes and ? explains.
In the builder, Tab, the left and right arrows, Home and End move among the spots, and Space or Enter
presses one.

## Building, keeping and sending creeks

- **The list of creeks leads to a builder,** by "Make a creek" (12 spots of water) or "Copy this
  creek" (the one being played, with nothing sunk). Pressing a spot turns it from water to bare, to
  mossy, to water. The width goes from 4 to 42, and spots come and go at the far end.
- **A name** is plain text, trimmed, of at most 20 characters. A blank one becomes "My Creek", whether
  it comes from a link, the builder or a save. It's blank if it has nothing but white space, control
  characters, Unicode's default ignorable characters (the zero-width spaces and joiners, direction
  marks, soft hyphen, variation selectors, Hangul fillers and tags), U+FFF9 to U+FFFC and the braille
  blank, U+2800. A name that isn't blank keeps those, so emoji stay whole.
- **A name changes only as the player changes it,** and is never blank once saved.
- **After every change there's one verdict.** It's "Par N" if there's a round trip, and only then
  can the creek be saved. "Nobody can reach the far bank" marks the furthest stone that any presses
  can reach, or else the near bank. "The moss leaves no way back" marks mossy stones which, made
  bare, would give a round trip, with none to spare.
- **The builder is a dialog like the others.** It pauses a trip, and its keys never reach the game.
  Closing it with unsaved changes asks first.
- **"My creeks" keeps up to 30 in the browser, oldest first.** A 31st is refused, and so are the same
  stones as another of them. They play like any creek, but their result offers "Choose a creek". A
  reload returns to the one being played.
- **Stars belong to the stones that they were won on.** Renaming keeps them, and any trip that isn't
  swapped. Saving other stones clears both, and the builder warns of the stars beforehand. No built or
  linked creek changes another's stars, or opens a wild creek.
- **Deleting asks first.** Deleting the creek being played opens the numbered one last played.
- **A link** is the page's address with `?creek=12-wwswwwswwwsw&name=Three%20Steps`, where w is water,
  s bare and m mossy. Opening one plays it at once and saves nothing, until "Keep this creek" adds it
  with the stars won since. If those stones are in My creeks, it opens that creek. Once another creek
  is opened, a reload doesn't bring the link back.
- **A link that's malformed, outside the widths or without a round trip says which,** and the game
  opens where it would have without it.
- **Every creek that can be played has a round trip and a true par,** even from a damaged save. One
  damaged creek leaves the others and their stars as they were.

## When the browser can't save

- **The page never says that a creek is kept unless the browser has saved it.** A creek that couldn't
  be saved is still played, with its link in the address, so a reload brings it back as a linked
  creek. "Keep this creek" stays on offer, to try again.
- **It stays in the list for this visit,** marked "Not saved on this device", and goes with the next
  save of My creeks that works, in any tab. So does a new name, which is otherwise lost at a reload.
- **Every failed save is pointed out,** whether of a creek, stars or a setting. The warning goes when
  it's dismissed or that save works, and comes back at the next failure. It has a place of its own in
  the game and in the list, so it hides nothing, from the smallest screens up.

## Swapping banks

- **"Swap banks", in the list of creeks, starts a fresh trip over the same stones in reverse order.**
  It's for the creek being played, whether that's numbered, kept or linked. The child still sets off
  from the left with the usual run-up, and par is for the stones as they now lie. The toolbar and the
  tip say that the banks are swapped, and "Swap back" starts a fresh trip the usual way round.
- **Swapping only reverses the stones,** and swapping back gives the creek as it was.
- **A creek with no round trip from its other bank can't be swapped,** since every creek that can be
  played has one. A dialog says so, and the trip in hand is kept. That's so of creeks 4, 7, 8, 9, 10
  and 12, and of about half the wild ones.
- **A swapped trip is only practice.** It changes no creek's stars, and opens no wild creek. Its
  result shows the trip's stars, and offers "Choose a creek".
- **The swap lasts** through starting over, "Play again" and choosing the same creek. Opening another
  creek, saving in the builder or reloading ends it.
- **"Copy this creek" copies the stones as they now lie.** "Keep this creek", Change and "Copy link"
  take the creek the usual way round.

## Limits

- With several tabs, a reload opens the creek that was last opened in any of them, unless the address
  has a link.
- The smallest screens are for the browser's usual size of type.
- Forced colors aren't catered for.

## What was decided where the brief is silent

- Strides go from 0 to 6. Early at 0 and late at 6 keep the stride.
- The child starts at 0, bouncing on the spot, so there's time to plan. Those bounces aren't counted.
  It works on a bare stone too, but a mossy one sinks.
- Only the first press of a landing counts, and one in midair is ignored. Unless that's too late, the
  child says "Not yet!" if there's a landing still to press for. With no press the stride is kept, but
  the child wobbles, which costs a star.
- If the mistake was to stop, the replay blames the stop, and marks no stones.
- The first landing on the far bank collects the lunchbox and turns the child round, at the same
  stride. The first landing on the near bank after that ends the trip.
- Trying again from a replay undoes the later bounces, and raises only the stones that they sank.
- Leaving the window or opening a dialog pauses a trip, which begins with its first late press.
  Resuming takes that bounce again. A press that was made before the pause stays chosen, since only
  the first press of a landing counts.
- A creek's stars can be won on different trips.
- A wild creek is the trickiest of ten candidates, from at most 50 layouts. If none of those would
  do, a spare creek stands in.
- A character of a name is what a reader would count as one, so an emoji is one. The name field takes
  only as much of what's typed or pasted as fits in 20, counting any spaces at the ends, and the caret
  stays just after that. It never drops a character that the player didn't delete or select. An input
  method's word is cut only once it's finished. A copy starts with the name of the creek that it copies.
- Closing the builder returns to the game. It asks only if the stones or the name differ from those
  that it opened with. Renaming a creek whose child is already home starts it afresh.
- "Keep this creek" is beside the meter during a trip, in the result and in the list. Saving a linked
  creek's own stones as a new creek also keeps its stars and its trip.
- A link is malformed if its width isn't the plain count of its letters. That's checked before the
  widths are.
- A damaged creek stays in the list and counts toward the 30, to be mended by Change or deleted. If
  damage gives two creeks the same stones, only the older is listed. If the save of My creeks isn't
  JSON at all, the list starts empty, and the numbered creeks' stars are untouched.
- If another tab changes or deletes the creek being played, the trip goes on as if it had come in a
  link, and it can be kept again. It has the name that it last had in My creeks, whichever tab gave it
  that. If another tab renames a creek that's open in the builder, the name field follows, unless the
  player has changed it there.
- Keeping a swapped creek keeps the swap and the trip. The stars that a linked creek has given up the
  usual way round wait through a swap, and are kept with it. A save that the builder refuses doesn't
  end a swap.

## What's proved

These hold for every creek and every series of presses. The claims are in site/src/rules/. A rest is
a bounce on the spot, and the last chance is the last landing that still had a way home.

- **Every stride is a whole number, and differs from the one before by at most one.** Early, square
  and late change it as described above, and the child moves exactly that far. A bounce sinks the
  mossy stone that it leaves, and changes no other. (landing.stet, trip.stet)
- **Every creek has a round trip,** whether it's numbered, built, linked, swapped or read from a
  save. It starts on the near bank, at rest and without the lunchbox, reaches the far bank, and comes
  back dry. The check that every creek has to pass refuses only stones with no round trip.
  (creek.stet)
- **Par can be made, and can't be beaten.** Some round trip takes exactly par bounces, and none takes
  fewer. Rests aren't counted. (creek.stet, trip.stet)
- **A landing makes exactly one bounce, by its first press.** The child takes off when the last
  window closes, squarely if there was no press, and never from the water or from home. Resuming
  puts the clock back to take-off, and keeps the press. A press that doesn't count changes neither
  the trip nor the press already made. Each splash is counted once. (ride.stet)
- **The wobbles are exactly the missed presses of the bounces that haven't been undone.** Waiting
  on the spot is never a wobble. Trying again keeps the wobbles from before the last chance, and
  every splash. (trip.stet, ride.stet)
- **The search for a way home is exact.** A route that it finds works, and if it finds none then
  there is none. (route.stet)
- **The replay's landing is the point of no return.** With the stones that had sunk by then, there's
  a way home from it, and from no later landing of the trip. Trying again goes back to just that
  landing. Every splash goes on to its replay, which waits for the player. (trip.stet, ride.stet)
- **The replay's advice is right, and is about the trip in hand.** It lists exactly the presses that
  keep a way home. There's always at least one, and the one that the player made is never among
  them. Its mistake is the press that was made at the last chance, or a miss if there was none. The
  reason that it picks is true. Its count of bounces leaves out rests. (review.stet, trip.stet,
  ride.stet)
- **The stones that it blames are just enough.** There's at least one, and each had sunk. Raising them
  gives a way home from the landing after the mistake, and raising only some of them doesn't.
  (review.stet)
- **The guide leads home.** It's there when it's asked for, and its strides end on the near bank with
  the lunchbox. Until the child strays from it, it ticks at least one press, and any ticked press
  leads to the rest of the same strides. (ride.stet)
- **A finished trip earns just the right stars,** for no splashes, no wobbles and the fewest bounces.
  Recording it adds them and takes none away. A finished creek stays finished, and the list's last
  wild creek is the first that isn't finished. (progress.stet)
- **The builder's verdict is true.** It gives a par just when there's a round trip, and that par can
  be made and can't be beaten. It says that nobody can reach the far bank just when that's so. It
  then marks the furthest stone that can be reached, if any can. (verdict.stet, reach.stet)
- **The moss that it marks is just enough.** There's at least one stone, and each is mossy. Making
  them bare gives a round trip, and making only some of them bare doesn't. (verdict.stet)
- **A layout is 4 to 42 spots of water, bare stones and moss.** Pressing a spot changes no other, and
  spots come and go at the far end, as water. A built creek that opens has the stones that its code
  spells, and no two layouts share a code. That a good code is accepted, and which fault a bad one is
  given, are only tested. (layout.stet, levels.stet)
- **My creeks has at most 30, and no two with the same stones.** A new one is refused only for those
  two reasons, and otherwise goes last, with no stars. A refusal changes nothing. Changing or deleting
  one leaves the others in order, with their stars. Renaming keeps its stars, and new stones have
  none. Recording stars adds them to the creek with that code, and to no other. (shelf.stet)
- **No creek that's played or kept has a blank name.** Which characters count as blank, and that a
  name is otherwise left as it was typed, are only tested. (layout.stet)
- **Swapping only reverses the stones,** and is refused just when they'd have no round trip. Swapping
  back is never refused, and gives the same stones, start, par, name and tip. (levels.stet)
- **The gaps** run from bank to bank, between neighboring spots that bear weight. (landing.stet)
- **Searching, reviewing a splash and opening a numbered creek always end, within a limit.** In a
  creek of width W, a search looks at no more than 2,100 × (W + 12) parts of routes, however the
  stones lie. A review makes at most 4 × (W + 13) searches, however long the player took, and W more
  if it blames sunken moss. Opening a wild creek makes at most 3,050, and its width is at most 38.
  (route.stet, review.stet, levels.stet, wild.stet)

Two rules of the page itself are proved in part, in site/src/app.stet. Both rest on Stet's
experimental model of a page.

- **Deleting one of My creeks asks first.** It's proved that Delete acts only after a yes to a
  question. That it deletes the creek that it asked about, and that nothing else removes one, are only
  tested. A damaged save can lose creeks with no question.
- **A swapped trip changes no creek's stars, and opens no wild creek.** It's proved that the step
  which records a finished trip is never given a swapped creek. That stars are saved in no other way,
  and that a swapped result doesn't lead to the next creek, are only tested.

### Where the proofs stop

- They cover the rules, and not the page that uses them, apart from those two. Feeding the rules the
  time and the presses, drawing their answers, and saving and loading are only tested. So stars and
  creeks can still be lost if the browser's storage is full or damaged.
- When each window opens, and how slow the slow motion is, are only tested.
- The limits on work are counts and not times, and are far above what any creek needs.
- `stet prove` lists one assumption, that `Review.of` returns when a claim in ride.stet calls it. The
  game has already made that same call, to get the replay.

## What's checked as it runs

- Each step of time is shorter than a window.
- A named layout, or the spare one that the maker of wild creeks falls back on, has a round trip.
  Opening it would panic otherwise, and the tests open them all.
- What the builder saves has a round trip. Its button is disabled otherwise.

## What's only tested

- The timing: which window a press falls in, paces, slow motion, slow frames, when the game pauses,
  how long a replay is held, and whether a midair press is too soon or too late.
- That the buttons and keys call the proved rules as they should, that the ride is over the creek
  that was chosen, that choosing it again keeps the trip, and that stars go to that creek when the
  child gets home.
- The real work, in the units of `stet eval --cost`: under 10 million to search 40 stones in a row,
  25 million to review a splash among them, and 60 million to make a wild creek from a generated seed.
- That the builder shows the verdict and the marks of its own stones. The slowest verdict that was
  found takes 115 million units of work, or about a tenth of a second in Chromium.
- Names, the address in a link, when it's forgotten, which creek a reload opens, and which trips
  survive a save. So is reading a damaged save, and that a built creek's stars never go to a numbered
  one.
- That a creek is called kept only once it's saved, and has its link in the address if that failed.
  Drawn series of steps are compared with what the browser holds. The compiler checks that only four
  functions write to storage, but that each points out its failure is only tested.
- What the name field takes and where its caret goes, and that the creek being played has its name
  from My creeks. No test step can use an input method, so that has only been tried by hand.
- What keeps a swap and what ends it, that it starts a fresh trip, and which way round copying,
  keeping, changing and a link take the creek.
- That a wild creek has moss and a wide gap, and that seven sample ones keep their stones.
- Which of two equally short routes the search picks. It's compared with one that tries every route,
  and its lengths with a plain one that shares none of its code.
- All that's drawn, written or saved, including the words for the replay's reasons. Page tests play
  whole trips, and read back the stones, the pins, the meter, the map and the replay.
- What fits and can be read. The tests measure eleven sizes of window in Chromium, with whichever font
  it finds, so a wider font could wrap differently.

The tests check when a sound is asked for, but not how it sounds. They check that hiding the tab
pauses a trip. Losing the focus pauses it too, but no test step can cause that, so it has only been
tried by hand.

## The code

| In site/src/ | What it has |
|-|-|
| rules/ | The game, with no vars or views: bounces, the search, creeks, timing, stars, the builder's verdict and My creeks |
| picture/ | The SVG. shot.stet and pose.stet work out each instant, and the rest draw it |
| panels/ | The meter, the map, the words beside them, the toolbar and the dialogs |
| game.stet | The state, the frame loop and the player's actions |
| saves.stet | Which saves have failed |
| links.stet | Links, the page's address and the clipboard |

It uses Stet's look, icons, dialog, tooltips, list_keys and shortcuts. Space is handled outside the
shortcuts, since it's sometimes the pogo stick's and sometimes a button's, and mustn't repeat when
it's held. It leaves out toasts, which on a phone would cover the meter or the child in mid-trip, so
a bad link or a refusal gets a dialog. Stet's own notice of a failed save is turned off for the same
reason, and panels/warning.stet takes its place.
