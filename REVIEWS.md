# Reviews

## 2027-01-09, at fc635eb

One small bug, and none in the game's rules. The built site was played in Chromium, by keys, mouse
and touch. No other browser or real phone was tried, and nobody listened to the sound.

### What was tried

- **The rules, against a separate solver.** 164 whole trips over random linked creeks, 62 of them
  swapped, had 89 splashes. Par, the last chance, the saving presses, the marked stones, the counts
  and the stars all agreed. So did the builder's verdict and marks on 120 random layouts. The solver
  also finds no round trip from the other bank of creeks 4, 7, 8, 9, 10 and 12.
- **The page's two proved rules.** Swapped trips over creek 3 and the last open wild creek saved
  nothing, and opened nothing. Neither a held Enter nor a quick double tap deleted a creek.
- **Links.** 15 odd or broken addresses, and 13 odd names, each kept, copied and opened again.
- **Saves.** Two tabs that rename, delete and keep one creek, damaged and cut-short saves, and a full
  storage.
- **Fit.** 24 sizes of window from the smallest up, with a guide of 32 strides, a verdict that marks
  ten stones, a pause, a replay, a swap and wild creek 115. Nothing overlapped or left the window.

### Bugs

1. **A renamed creek gets its old name back when another tab deletes it.**
   - Input: open `?creek=10-wwswwmmwsw&name=Dash` and press "Keep this creek". In the list, press
     Change, name it "Dart", and press "Save and play". In a second tab, delete Dart. Back in the
     first, press "Keep this creek".
   - Right answer: it's still Dart, and is kept as Dart. README.md says that the trip goes on and the
     creek can be kept again, and nobody has renamed it since.
   - What it did: the toolbar changed from "Dart" to "Dash", and it was saved as "Dash".

### For the owner to decide

Each of these was seen. They look deliberate, or no rule covers them.

- **Should half the named creeks refuse "Swap banks"?** The ticket offers it for any creek. Creeks 4,
  7, 8, 9, 10 and 12 show the button, and then a dialog that refuses. The reason that it gives is true.
- **Should an unreadable save be pointed out?** With the last five characters cut from a save of 30
  creeks, the list said "None yet". With one star misspelled for creek 2, creek 1 lost its stars too,
  and the next choice of a creek saved over them. Neither gave a warning. The browser keeps the old
  text aside, but the page offers no way back to it.
- **Should "Keep this creek" say "Kept in My creeks" when storage is full?** It does, beside the
  notice "Your changes couldn't be saved on this device", and it takes the link out of the address.
  After a reload, both the creek and its link are gone.
- **Should each tab reload its own creek?** Play Dash in one tab, choose creek 5 in another, and
  reload the first. It opens creek 5, though README.md says that a reload returns to the one being
  played.
- **Should a link's stars survive Change?** Finish `?creek=4-ssss` without keeping it, and Change one
  of My creeks to those stones. It's saved with no stars, and no warning. README.md keeps them only
  when the stones are saved as a new creek.
- **Should Escape always dismiss "Lose your changes?"** In a changed builder, the first Escape asks,
  the second dismisses and the third asks again. Further ones leave the question up. Its buttons still
  work, and nothing is lost.
