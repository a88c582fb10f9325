# Reviews

Both bugs below have since been fixed, and so have the questions about a full storage, its notice and
Space after a click. The owner has settled the other questions as the game stands.

## 2027-01-09, at fc635eb

One small bug, and none in the game's rules. The built site was played in Chromium, by keys, mouse
and touch. No other browser or real phone was tried, and nobody listened to the sound.

### What was tried

- **The rules, against a separate solver.** 164 whole trips over random linked creeks, 62 of them
  swapped, had 89 splashes. Par, the last chance, the saving presses, the marked stones, the counts
  and the stars all agreed. So did the builder's verdict and marks on 120 random layouts. The solver
  also finds no round trip from the other bank of creeks 4, 7, 8, 9, 10 and 12.
- **The page's two proved rules.** Swapped trips over creek 3 and the last open wild creek saved
  nothing, and opened nothing. Neither a held Enter nor a quick double tap deleted a creek.
- **Links.** 15 odd or broken addresses, and 13 odd names, each kept, copied and opened again.
- **Saves.** Two tabs that rename, delete and keep one creek, damaged and cut-short saves, and a full
  storage.
- **Fit.** 24 sizes of window from the smallest up, with a guide of 32 strides, a verdict that marks
  ten stones, a pause, a replay, a swap and wild creek 115. Nothing overlapped or left the window.

### Bugs

1. **A renamed creek gets its old name back when another tab deletes it.**
   - Input: open `?creek=10-wwswwmmwsw&name=Dash` and press "Keep this creek". In the list, press
     Change, name it "Dart", and press "Save and play". In a second tab, delete Dart. Back in the
     first, press "Keep this creek".
   - Right answer: it's still Dart, and is kept as Dart. README.md says that the trip goes on and the
     creek can be kept again, and nobody has renamed it since.
   - What it did: the toolbar changed from "Dart" to "Dash", and it was saved as "Dash".

### For the owner to decide

Each of these was seen. They look deliberate, or no rule covers them.

- **Should half the named creeks refuse "Swap banks"?** The ticket offers it for any creek. Creeks 4,
  7, 8, 9, 10 and 12 show the button, and then a dialog that refuses. The reason that it gives is true.
- **Should an unreadable save be pointed out?** With the last five characters cut from a save of 30
  creeks, the list said "None yet". With one star misspelled for creek 2, creek 1 lost its stars too,
  and the next choice of a creek saved over them. Neither gave a warning. The browser keeps the old
  text aside, but the page offers no way back to it.
- **Should "Keep this creek" say "Kept in My creeks" when storage is full?** It does, beside the
  notice "Your changes couldn't be saved on this device", and it takes the link out of the address.
  After a reload, both the creek and its link are gone.
- **Should each tab reload its own creek?** Play Dash in one tab, choose creek 5 in another, and
  reload the first. It opens creek 5, though README.md says that a reload returns to the one being
  played.
- **Should a link's stars survive Change?** Finish `?creek=4-ssss` without keeping it, and Change one
  of My creeks to those stones. It's saved with no stars, and no warning. README.md keeps them only
  when the stones are saved as a new creek.
- **Should Escape always dismiss "Lose your changes?"** In a changed builder, the first Escape asks,
  the second dismisses and the third asks again. Further ones leave the question up. Its buttons still
  work, and nothing is lost.

## 2027-01-09, a second look, at 501361e

One more small bug, and still none in the game's rules. The code is the same as in the review above,
so its bug and its questions stand. The built site was played in Chromium, by keys, mouse and
emulated touch. No other browser, real phone or screen reader was tried, and the sound was counted
but not heard.

### What was tried

- **Timing, against a separate model of README.md.** 121 random games on the named creeks mixed
  presses at any moment with pauses, dialogs, changes of pace, uneven frames and a simulated loss of
  focus. They had 1,690 splashes, and 93 got home. The lit window, the callouts, the sunken stones,
  the last chance, the replay's hold and the saved stars all agreed. "Too late!" was tried on each
  side of its limit, at all three paces.
- **One action after another, against a second model.** About 4,100 random steps in one tab opened
  links, and kept, swapped, finished, renamed, changed, copied, deleted and reloaded creeks. The
  creek, the trip, the address and every saved star agreed after each.
- **The numbered creeks.** Creeks 1 to 16 were played in order, for three stars each. Wild creeks 13
  to 312 all differ, and each has moss, a wide gap and the par that a separate solver finds.
- **In real time.** Creeks 1 and 12 were played to par at the quick pace, and creek 1 at the usual
  one. Muting stopped the tones, and hiding the tab paused a trip. Half an hour of idle frames grew
  the heap by half a megabyte.
- **Doing things twice, and the browser's own ways.** Double clicks and taps on six controls at six
  sizes, held keys, Ctrl and Alt, Back and Forward between two links, a Japanese input method, dark
  mode, high contrast, larger type and blocked storage.

### Bugs

1. **Typing inside a full name erases its end.**
   - Input: open `?creek=4-ssss&name=Lunchbox%20Crossing`, and keep it. In the list, press Change. Put
     the caret at the start of the name, type "Tricky " with its space, and take that back with seven
     Backspaces. Press "Save and play".
   - Right answer: README.md says that the name field stops at 20. So it should take "Tri" and no
     more, and leave "Lunchbox Crossing" whole.
   - What it did: it took all seven characters, and dropped one from the end for each past the 20th.
     The field read "Tricky Lunchbox Cros", and the creek was saved as "Lunchbox Cros". The loss can
     be seen before saving, but nothing points it out.

### For the owner to decide

Each of these was seen. They look deliberate, or no rule covers them.

- **Should a full list be pointed out before the building starts?** With 30 creeks, "Make a creek"
  opens as usual, and only saving says "Delete one to make room". The builder has no way to delete,
  and closing it loses the new creek.
- **Should a reload ask about the builder's unsaved changes?** Close and Escape ask first. A reload
  loses them with no question.
- **Should leaving an unkept link ask first?** Finish one with three stars, press the result's main
  button, "Choose a creek", and pick creek 2. The creek and its stars are gone with no warning, and
  the link is no longer in the tab's history.
- **Should Space always resume a pause?** Pause, click "Gentle pace", and press Space. The game stays
  paused, since Space goes to the button that was clicked. After a click on the sound button, Space
  turns the sound back on. P and "Resume" work. A replay that has been seen does the same.
- **Should the notice of a failed save keep clear of the game?** "Your changes couldn't be saved on
  this device" stays until it's dismissed. At 360 × 640 it covers 85% of the meter while the child
  bounces on. At 568 × 320 it also covers the middle of "Next creek". README.md leaves out toasts for
  this reason.
- **Should the meter work in high contrast?** With forced colors, it shows neither the needle nor
  which window is lit. The pins in the scene still light up.
- **Do the smallest screens have to fit larger type?** With the browser's type at 20 pixels in place
  of 16, a replay on creek 11 at 360 × 640 pushes half the meter off the screen. At 24, all of it
  is off.
