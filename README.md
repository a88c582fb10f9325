# Pogo Across the Creek

Pogo Across the Creek is a one-button game that runs in a web browser. A child on a pogo stick has to
cross a creek on stepping stones, take a lunchbox from the dog, and come back. You time a press on
each landing, to make the next bounce shorter, the same or longer. Mossy stones sink once they've been
used, so you have to leave enough of them standing for the way home.

The game is a page of HTML and SVG, with no server. It's written in Stet, a language whose compiler
can prove claims about a program.

## Starting the game

You need Stet, and Node 22.15 or later. Run this command in the project's folder, and then open
http://127.0.0.1:8080 in your browser.

    stet run --watch

## How to play

The child starts by bouncing on the spot, so you have as long as you like to plan. The length of a
bounce is its *stride*, and the numbers in the water are the gaps between the stones.

On each landing, the meter's three *windows* light up in turn, and a pin in the creek shows where each
would send the child. Press Space, or click or tap the creek or the meter, while the one that you want
is lit. **Early** shortens your stride by one, **Square** keeps it, and **Late** lengthens it by one.
If you don't press, you keep your stride, but the child *wobbles*.

If the child splashes, the game rewinds to the *last chance*, which is the last landing that still had
a way home. It replays that landing beside a ghost who gets it right. You can then try again from
there, with or without a guide.

There are twelve named creeks, and then wild ones without end. Each has three stars: for no splashes,
for no wobbles, and for making *par*, which is the fewest bounces possible.

P pauses the game, R starts over, C lists the creeks, M turns the sound off or on, and ? explains how
to play. The toolbar has the same controls, and a choice of three paces.

### Three stars on the first creek

1. Run `stet run --watch`, and open http://127.0.0.1:8080. The game opens on creek 1, First Hops. If
   you've played before, press C and choose it.
2. If you'd like more time for each press, click the turtle, which is the gentle pace.
3. Press Space once on each of ten landings in a row, while the window in this table is lit. If you
   miss one, press R and begin again.

   | Landing | Window | Stride | The child comes down on |
   |-|-|-|-|
   | 1 | Late | 1 | the near bank |
   | 2 | Late | 2 | the edge of the near bank |
   | 3 | Square | 2 | the first stone |
   | 4 | Square | 2 | the second stone |
   | 5 | Square | 2 | the third stone |
   | 6 | Square | 2 | the fourth stone |
   | 7 | Late | 3 | the far bank, and turns round with the lunchbox |
   | 8 | Square | 3 | the fourth stone |
   | 9 | Late | 4 | the second stone |
   | 10 | Square | 4 | the near bank |

4. The result says "Lunch is home!", and shows three stars, for "0 splashes", "0 wobbles" and
   "10 bounces, par 10". Press Space to go on to the next creek.

## What's proved, and what's only tested

A *proved* rule has been checked by the compiler for every creek and every series of presses. A
*tested* rule has only been tried on examples, some of them random. The proofs cover the game's logic,
which is in site/src/rules/. They hardly cover the page that uses it.

Below, a *round trip* starts on the near bank, at rest and without the lunchbox, reaches the far bank,
and comes back dry. A *rest* is a bounce on the spot. [The other rules](#the-other-rules) describe
the builder, My creeks, links and swapping.

### Proved

Each line names the files in site/src/rules/ that have its claims.

- **Every stride is a whole number, and differs from the one before by at most one.** Early, square
  and late change it as described above, and the child moves exactly that far. A bounce sinks the
  mossy stone that it leaves, and changes no other. (landing.stet, trip.stet)
- **The gaps run from bank to bank,** between neighboring spots that bear weight. (landing.stet)
- **Every creek has a round trip,** whether it's numbered, built, linked, swapped or read from a
  save, even a damaged one. The check that every creek has to pass refuses only stones with no round
  trip. (creek.stet)
- **Par can be made, and can't be beaten.** Some round trip takes exactly par bounces, and none takes
  fewer, leaving out rests. (creek.stet, trip.stet)
- **A landing makes exactly one bounce, by its first press.** The child takes off when the last window
  closes, squarely if there was no press, and never from the water or from home. Resuming from a pause
  goes back to the take-off, and keeps the press. A press that doesn't count changes neither the trip
  nor the press already made. Each splash is counted once. (ride.stet)
- **The wobbles are exactly the missed presses of the bounces that haven't been undone.** Waiting on
  the spot is never a wobble. So trying again forgives a miss at the last chance or after it, but keeps
  the earlier wobbles, and every splash. (trip.stet, ride.stet)
- **The search for a way home is exact.** A route that it finds works, and if it finds none then there
  is none. (route.stet)
- **The replay's landing really is the last chance.** With the stones that had sunk by then, there's a
  way home from it, and from no later landing of the trip. Trying again goes back to just that landing.
  Every splash goes on to its replay, which waits for the player. (trip.stet, ride.stet)
- **The replay's advice is right, and is about the trip in hand.** It lists exactly the presses that
  keep a way home. There's always at least one, and the one that the player made is never among them.
  The mistake that it blames is the press that was made at the last chance, or a miss if there was
  none. The reason that it picks is true, and its count of bounces leaves out rests. (review.stet,
  trip.stet, ride.stet)
- **The sunken stones that a replay blames are just enough.** There's at least one, and each had sunk.
  Raising them gives a way home from the landing after the mistake, and raising only some of them
  doesn't. (review.stet, just_enough.stet)
- **The guide leads home.** It's there when it's asked for, and its strides end on the near bank with
  the lunchbox. Until the child strays from it, it ticks at least one press, and any ticked press leads
  to the rest of the same strides. (ride.stet)
- **A finished trip earns just the right stars.** Recording it adds them and takes none away, so a
  creek's stars can be won on different trips. A finished creek stays finished, and the list's last
  wild creek is the first that isn't finished. (stars.stet, progress.stet)
- **The builder's verdict is true.** It gives a par just when there's a round trip, and that par can be
  made and can't be beaten. It says that nobody can reach the far bank just when that's so. It then
  marks the furthest stone that can be reached, if any can. (verdict.stet, reach.stet)
- **The mossy stones that the builder marks are just enough.** There's at least one, and each is mossy.
  Making them bare gives a round trip, and making only some of them bare doesn't. (verdict.stet,
  just_enough.stet)
- **A built creek is 4 to 42 spots of water, bare stones and moss.** Pressing a spot changes no other,
  and spots come and go at the far end, as water. A creek's *code* spells out its stones, for a link or
  a save. A creek that opens from a code has the stones that it spells, and no two different rows of
  stones share a code. (layout.stet, levels.stet)
- **My creeks has at most 30, and no two with the same stones.** A new one is refused only for those
  two reasons, and otherwise goes last, with no stars. A refusal changes nothing. Changing or deleting
  one leaves the others in order, with their stars. Renaming keeps its stars, and new stones have none.
  Recording stars adds them to the creek with that code, and to no other. (shelf.stet, stars.stet)
- **No creek that's played or kept has a blank name.** (names.stet)
- **Swapping banks only reverses the stones,** and is refused just when they'd have no round trip.
  Swapping back is never refused, and gives the same stones, start, par, name and tip. (levels.stet)
- **Searching, reviewing a splash and opening a numbered creek always end, within a limit.** In a creek
  of width W, a search looks at no more than 2,100 × (W + 12) parts of routes, however the stones lie.
  A review makes at most 4 × (W + 13) searches, however long the player took, and W more if it blames
  sunken moss. Opening a wild creek makes at most 3,050, and its width is at most 38. These are counts
  and not times, and are far above what any creek needs. (route.stet, review.stet, levels.stet,
  wild.stet)

The proofs in ride.stet assume that working out a replay (`Review.of`) returns when a claim calls it,
as `stet prove` points out. The game has already made that same call, to get the replay.

### Proved in part

These two rules of the page itself are in site/src/app.stet, and rest on Stet's experimental model of a
page.

- **Deleting one of My creeks asks first.** It's proved that Delete acts only after a yes to a
  question. That it deletes the creek that it asked about, and that nothing else removes one, are only
  tested. A damaged save can lose creeks with no question.
- **A swapped trip changes no creek's stars, and opens no wild creek.** It's proved that the step which
  records a finished trip is never given a swapped creek. That stars are saved in no other way, and
  that a swapped result doesn't lead to the next creek, are only tested.

### Checked as the game runs

These aren't proved, but the code stops with an error if one is ever false.

- Each step of time is shorter than a window.
- The stones of each named creek, and of the spare wild one, have a round trip. The tests open them all.
- What the builder saves has a round trip.

### Only tested

Nothing else is proved. The tests cover the following.

- **Timing.** That's when each window opens and which one a press falls in, the paces, slow motion,
  slow frames, when the game pauses, how long a replay is held, and whether a midair press is too soon
  or too late.
- **The page's use of the proved logic.** The tests check that the buttons, the keys and the clock call
  it as they should, that the trip is over the creek that was chosen, and that stars go to that creek
  and never from a built creek to a numbered one. They check that the builder shows the verdict and the
  marks of its own stones, which trips survive choosing, saving and swapping, what ends a swap, and
  which way round a swapped creek is copied, kept, changed and linked.
- **All that's drawn or written,** including the words for a replay's reasons. The tests play whole
  trips, and read back the stones, the pins, the meter, the map and the replay. They measure what fits
  in eleven sizes of window in Chromium, with whichever font it finds, so a wider font could wrap
  differently.
- **Saving and loading,** including damaged saves, several tabs and which creek a reload opens. Random
  series of steps check that a creek is called kept only once the browser has it, and otherwise has
  its link in the address. The compiler checks that only four functions write to storage, but that each
  points out its failure is only tested.
- **Links.** That's the address in one, when it's forgotten, that a good code is accepted, and which
  fault a bad one is given.
- **Names.** That's which characters count as blank, that a name is otherwise left as it was typed,
  what the name field takes and where its caret goes, and that the creek being played has its name from
  My creeks.
- **Wild creeks.** The tests check that they have moss and a wide gap, and that seven sample ones keep
  their stones.
- **Which of two equally short routes the search picks.** It's compared with a search that tries every
  route, and its lengths with a plain one that shares none of its code.
- **Speed,** in the units of work that `stet eval --cost` counts. It takes under 10 million to search
  40 stones in a row, 25 million to review a splash among them, and 60 million to make a wild creek
  from a random seed. The slowest verdict that was found takes 115 million, or about a tenth of a
  second in Chromium.

The tests check when a sound is asked for, but not how it sounds. They check that hiding the tab pauses
a trip, but no test can make the window lose the focus, or type with an input method. Those two have
only been tried by hand.

## The other rules

Times are for the usual pace, and scale with it.

### Bouncing

- Strides go from 0 to 6. Early at 0 and late at 6 keep the stride.
- Rests aren't counted as bounces. The child can rest on a bank or a bare stone, but a mossy one sinks.
- The first landing on the far bank collects the lunchbox and turns the child round, at the same
  stride. The first landing on the near bank after that ends the trip.
- A press in midair counts for nothing, and any wobble stands. Less than 250 ms after taking off from a
  landing that had no press, the child says "Too late!", even on the spot or on the way into the water.
  A bounce that begins by starting, resuming or trying again follows no missed landing. At other times
  the child says "Not yet!", if there's a landing still to press for.

### Pausing, and the Space key

- Leaving the window or opening a dialog pauses a trip, which begins with its first late press.
- While the game is waiting, Space resumes, tries again from a replay or goes on from the result. If a
  button has been reached by Tab, that button takes Space instead.
- A click or a tap on the toolbar, or on "Keep this creek", doesn't move the focus, so it leaves Space
  as it was.

### Splashes and replays

- Neither Space nor the meter leaves a replay until it has first shown the child taking off from the
  last chance, which takes 2.5 seconds. That holds whichever button has the focus, and those presses
  aren't kept for later. The replay's three buttons work at once by click, tap or Enter, and Space
  still resumes from a pause.
- If the last chance had no press, the replay's reason begins "You missed the press.", and no window or
  pin is shown as chosen. Later misses don't change the words.
- When the replay blames the moss that sank, it marks those stones with a diamond, in the scene and on
  the map. The scene points toward any that are out of view.
- If the mistake was to stop, the replay blames the stop, and marks no stones.
- Trying again undoes the later bounces, and raises only the stones that they sank.

### Choosing a creek

- The named and the wild creeks are the *numbered* ones. A wild creek is the trickiest of ten
  candidates, from at most 50 layouts. If none of those would do, a spare creek stands in.
- Choosing the creek that's being played only closes the list, and keeps the trip or its replay. Once
  the child is home, it starts afresh.

### Building a creek

- The list of creeks leads to a builder. "Make a creek" starts with 12 spots of water, "Copy this
  creek" with the one being played, with nothing sunk, and Change with one of My creeks.
- Pressing a spot turns it from water to bare, to mossy, to water. Tab, the left and right arrows, Home
  and End move among the spots, and Space or Enter presses one. The builder's keys never reach the game.
- After every change there's one verdict. It's "Par N", "Nobody can reach the far bank" or "The moss
  leaves no way back", and only a creek with a par can be saved. If no stone at all can be reached, the
  near bank is marked.
- Closing the builder returns to the game. It asks first, but only if the stones or the name differ
  from those that it opened with.

### My creeks

- "My creeks" lists the creeks that the player has built or kept, oldest first. They play like any
  creek, but their result offers "Choose a creek". No built or linked creek changes another's stars, or
  opens a wild creek.
- Renaming the creek being played keeps its trip, unless that's swapped or the child is already home,
  when it starts afresh. Saving other stones clears the trip with the stars, and the builder warns of
  the stars beforehand.
- Deleting the creek being played opens the numbered one that was last played.

### Names

- A name is plain text, trimmed, of at most 20 characters. A character is what a reader would count as
  one, so an emoji is one.
- A blank name becomes "My Creek", whether it comes from a link, the builder or a save. It's blank if
  it has nothing but white space, control characters, Unicode's default ignorable characters (the
  zero-width spaces and joiners, direction marks, soft hyphen, variation selectors, Hangul fillers and
  tags), U+FFF9 to U+FFFC and the braille blank, U+2800. A name that isn't blank keeps those, so emoji
  stay whole.
- The name field takes only as much of what's typed or pasted as fits, counting any spaces at the ends,
  and the caret stays just after that. It never drops a character that the player didn't delete or
  select. An input method's word is cut only once it's finished.
- A copy starts with the name of the creek that it copies.
- A name changes only as the player changes it. The creek being played has the name that it last had in
  My creeks, whichever tab gave it that. If another tab renames a creek that's open in the builder, the
  name field follows, unless the player has changed it there.

### Links

- A link is the page's address with a code and a name, as in
  `?creek=12-wwswwwswwwsw&name=Three%20Steps`. The code is the width and a letter for each spot, where
  w is water, s bare and m mossy.
- Opening a link plays it at once, and saves nothing. If its stones are in My creeks, it opens that
  creek. Once another creek is opened, a reload doesn't bring the link back.
- "Keep this creek" adds a linked creek to My creeks, with the stars won since it was opened. It's
  beside the meter during a trip, in the result and in the list. Saving a linked creek's own stones as
  a new creek also keeps its stars and its trip.
- A link that's malformed, outside the widths or without a round trip says which, and the game opens
  where it would have without it. A link is malformed if its width isn't the plain count of its
  letters, and that's checked before the widths are.

### Swapping banks

- "Swap banks", in the list of creeks, starts a fresh trip over the same stones in reverse order. It's
  for the creek being played, whether that's numbered, kept or linked. "Swap back" starts a fresh trip
  the usual way round.
- The child still sets off from the left with the usual run-up, and par is for the stones as they now
  lie. The toolbar and the tip say that the banks are swapped.
- If a swap is refused, a dialog says why, and the trip in hand is kept. That's so of creeks 4, 7, 8,
  9, 10 and 12, and of about half the wild ones.
- A swapped trip is only practice. Its result shows the trip's stars, and offers "Choose a creek".
- The swap lasts through starting over, "Play again" and choosing the same creek. Opening another
  creek, saving in the builder or reloading ends it, but a save that the builder refuses doesn't.
- "Copy this creek" copies the stones as they now lie. "Keep this creek", Change and "Copy link" take
  the creek the usual way round.
- Keeping a swapped creek keeps the swap and the trip. The stars that a linked creek has given up the
  usual way round wait through a swap, and are kept with it.

### Saving

- The browser keeps the stars, My creeks, the pace and the sound setting. A reload returns to the creek
  being played.
- If another tab changes or deletes the creek being played, the trip goes on as if it had come in a
  link, and it can be kept again.
- The page never says that a creek is kept unless the browser has saved it. A creek that couldn't be
  saved is still played, with its link in the address, so a reload brings it back as a linked creek.
  "Keep this creek" stays on offer, to try again.
- Such a creek stays in the list for this visit, marked "Not saved on this device", and goes with the
  next save of My creeks that works, in any tab. So does a new name, which is otherwise lost at a
  reload.
- Every failed save gets a warning, whether it's of a creek, stars or a setting. That goes when it's
  dismissed or that save works, and comes back at the next failure.
- A damaged creek leaves the others and their stars as they were. It stays in the list and counts
  toward the 30, to be mended by Change or deleted. If damage gives two creeks the same stones, only
  the older is listed.
- If the save of My creeks isn't JSON at all, the list starts empty, and the numbered creeks' stars are
  untouched.

### Screens

The smallest screens are 360 × 640 upright, and 568 × 320 on their side. These hold from those sizes up.

- The words, the buttons and the meter fit without scrolling, the numbers can be read, and the map's
  stones and numbers stand apart.
- The child's head stays clear of the toolbar on the highest bounce, and the result leaves the cheering
  child in view.
- The list of creeks, the help and the builder's spots scroll within their dialogs. Those spots are at
  least 32 pixels each way. The builder's verdict and the list's Close button stay in view, however far
  they're scrolled.
- The warning of a failed save has a place of its own in the game and in the list, so it hides nothing.

## Limits

- Stet's pages are experimental, and the game has only been tried in Chromium.
- Stars and creeks can be lost if the browser's storage is full or damaged.
- With several tabs, a reload opens the creek that was last opened in any of them, unless the address
  has a link.
- The smallest screens are for the browser's usual size of type.
- Forced colors aren't catered for.

## Working on the code

    stet test       # runs the tests, some of them in Chromium
    stet prove      # proves the claims
    stet release    # writes the site to site/dist

| In site/src/ | What it has |
|-|-|
| app.stet | The page, and the claims about what it does |
| game.stet | The trip in hand, the frame loop and the player's actions |
| playing.stet | The creek being played: its name, where its stars go, and how a reload gets back to it |
| commands.stet | What the keyboard does |
| links.stet | Links, the page's address and the clipboard |
| settings.stet | The pace and the sound setting, and their save |
| sounds.stet | The tones |
| saves/ | The saved game, My creeks with its merging of tabs, and which saves have failed |
| rules/ | The logic, with no vars or views: bounces, the search, creeks, timing, replays, stars, names, the builder's verdict and My creeks |
| picture/ | The SVG. shot.stet and pose.stet work out each instant, and the rest draw it |
| panels/ | The meter, the map, the words beside them, the toolbar, the result and the dialogs |
| helpers.tests | The creeks, steps and readings that the page's tests share |

A file's tests are beside it, with the ending .tests. Those that cut across the page are named for their
subject: names.tests, sizes.tests, swap.tests, tabs.tests and saves/loading.tests.

The page uses Stet's look, icons, dialog, tooltips, list_keys and shortcuts. Space is handled outside the
shortcuts, since it's sometimes the pogo stick's and sometimes a button's, and mustn't repeat when it's
held. The page leaves out toasts, which on a phone would cover the meter or the child in mid-trip, so a
bad link or a refusal gets a dialog. Stet's own notice of a failed save is turned off for the same
reason, and panels/unsaved.stet takes its place.
