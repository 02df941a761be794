# Reviews

## 2027-01-09, of 5c29ad7

One small bug was found, in the layout. No wrong figure, lost move or panic was seen.

**What was tried,** on the built site in Chromium, by mouse, emulated finger and keys, from 180 to
1280 px wide. No real phone or other browser was tried, and the printed book wasn't looked at.

- Most of the ticket's cases, double taps, held keys and quick changes of draft.
- 768 random steps, shared between two tabs and mixed with reloads, which finished nine games and
  made 134 undos. Each undo removed just the last move, Undo was offered just when it should be, and
  the same save always gave the same screen.
- A browser killed after an undo, a dive and "Start over". Storage that's full, blocked or cleared.
  A frozen tab, a tab that hadn't heard of another's dive, and a script that's slow to load.
- 7,680 biographies, under all 64 sets of laws in every era, against their ledgers and bequests.

### Bug: the warning about saves can hide Undo and the question

- **Input:** a window of 375 by 553 px, as on a small phone with its browser's bars showing. Open a
  save from an earlier version, with seed 7, the laws of birth and newborn 20 just drawn, and fill
  the rest of the storage. Scroll to the foot of the page before each press, and pick "Become a
  barnacle scraper", "Live on the Rim" and "Keep an open table".
- **Right answer:** Undo and the new question can be seen. README.md says that Undo "is in sight
  after a slip on a small phone".
- **What it did:** after the second and third picks, "This game isn't being saved" lay over the
  middle of Undo. After the third it hid the word "Undo" and the question's first line. At 740 by
  360 px it hid almost all of both. Scrolling up brings them back. They stayed in sight at 320 by
  640 px, and at all three sizes when there was no warning.

### For the owner to decide

README.md names each of these gaps, or one like it. All were seen.

1. **A second tap on "Seal the laws" draws the lot, and Undo can't take that back.** "Draw the lot"
   comes up in the same place. A tap 0.38 s after the first was ignored, but one after 0.66 s drew.
   The ticket has Undo go back to "the last dive or the start of the game". Stopping at the draw
   keeps SPEC.md's rule, but leaves "Start over" as the only cure for this slip.
2. **Clearing the site's data while the page is open winds the game back, and allows a second lot.**
   Seal, reload and draw (Wim Vane), and then clear the site's data. The open page went back to "The
   laws are sealed", with no warning. It drew again (Soren Wrack), and saved the city that had been
   cleared. README.md accepts this of someone who *edits* their storage, but this takes no editing.
3. **A dive that couldn't be saved isn't final.** With an earlier version's save and full storage,
   Nils Nacre lived to his dive under the warning. A reload made him 16 again, with his luck known.
4. **Undo in one tab can overwrite the last choice of a life in another.** It did so in one of two
   tries timed for the same millisecond, and in none of four that were 5 to 100 ms apart. A person
   is unlikely to manage it.

### What README.md called proved

Four statements said more than their claims do. The program does nothing wrong in any of them.

- "The draw asks for one random number" is proved of one lot, and not of one press. A copy that cast
  two lots and played the lower first passed `stet prove`. One test failed, on a stale tab's press.
- "A home's fortune … follow[s] the charter" stops short of a life's fortune. A copy that left the
  housing law's bonus out of the ledger passed `stet prove`.
- "Only one law or circumstance can bar a given newborn" is false. Weak lungs and Bloodlines both
  bar Vesna Winkle from the divers' guild. What's proved is that the same one is always named.
- "What bars it doesn't depend on … luck" holds only for the same pearls and places left. Luck sets
  the line, and so decides who finds a street full.

## 2027-01-09, a second review, of e41f2ba

The code is the same as above. Five small bugs were found, all in how things are shown. No lost
move, broken law or panic was seen.

**What was tried,** on the built site in Chromium. Phones were emulated, with touch and with motion
on. No real phone, other browser or screen reader was tried.

- 30 whole games in 30 cities, with random laws and choices. In all 150 lives, the fortune, risk and
  loss that the chosen options stated agreed with the ledger and the biography. Each forecast's
  totals, table, faces and changes agreed, as did the chart's 64 sets of laws and its verdict.
- The printed book, the register's sorting, search and filters, and the dialogs on small screens.
- Tab order at four sizes, text at 150% and 200%, a broad font, dark mode and forced colors.
- Going offline, a worker's script that's garbled or stalled, a restart of the graphics process,
  Back after another tab's draw, "Start over" in mid-draw and mid-dive, and eleven odd saves.

Below, *the saved game* is the one at the top of site/src/rules/stories/first.txt, and *Vesna's
dive* is the screen after its first six moves.

### Bug: on a phone, a biography opens at its end

- **Input:** at 375 by 553 px, tap Soren's face at Vesna's dive.
- **Right answer:** it opens at the start, with his name and portrait, as "How it works" and the
  forecast's faces do. The page says "Pick a face to read that life".
- **What it did:** it opened scrolled to "Close". The first words in sight were "nothing. He wished
  to see what lies over the horizon", with no name or face. The name was out of sight for all 24
  faces at that size, at 320 by 640 px and at 740 by 360 px, and for 9 at 390 by 664 px. The book
  does the same. It was right at 390 by 844 px and at 1280 by 800 px.

### Bug: on a phone held sideways, "Seal the laws" covers Undo

- **Input:** at 740 by 360 px, tap "Next generation" at Vesna's dive. Saves are working.
- **Right answer:** Undo can be seen. This is a slip that the ticket names, and README.md says that
  Undo "is in sight after a slip on a small phone".
- **What it did:** the totals' bar hid the heading, and all of Undo but its top edge. "Seal the
  laws" lay over it. Shift+Tab gave Undo the focus and left it hidden. At 640 by 320 px none of it
  showed, and after a seal "Draw the lot" lay over it. Scrolling down brings it out. Upright, it was
  in sight at three sizes.

### Bug: two screens scroll sideways on a phone

- **Input:** the ticket's case 1, at 320 by 640 px, as far as "Seal the laws". Or Vesna's dive and
  the saved game's fifth dive, with the browser's serif font set to DejaVu Serif.
- **Right answer:** "nothing scrolls sideways", as the ticket's case 6 says.
- **What it did:** after the seal the page was 333 px wide, and stayed so. A swipe moved it
  sideways, and the foot of "Draw the lot" was off the screen. A phone of 390 px did the same, but
  neither did with reduced motion. In the broad font, the screens after the dives were 353 and
  382 px wide. After the fifth, the bar with "Read your five lives" was below the foot of the
  screen.

### Bug: the printed book distorts the turtle and cuts names short

- **Input:** finish the saved game in a window of 1920 by 1080 px, and print it on A4.
- **Right answer:** the turtle keeps her shape, and the names can be read, since paper has no faces
  to pick.
- **What it did:** she was squeezed to under half her width, like a tower. From a phone of 375 px
  she was stretched to nearly twice it. Either way Anselm and Tamsin were "Ans…" and "Ta…", and each
  fortune covered about a third of its portrait. The five biographies and their figures were right.

### Bug: the portraits go blank if the browser's graphics restart

- **Input:** at Vesna's dive or in the book, restart Chromium's graphics process, by the debugging
  command `Browser.crashGpuProcess`. This stands in for a reset of the graphics driver.
- **Right answer:** the pictures come back, since the browser gave back every canvas.
- **What it did:** ten seconds later all 25 portraits and the chart were still blank, as were the
  book's 125 portraits. With reduced motion, so was the turtle. A reload cures it.

### For the owner to decide

1. **A stalled download holds up every forecast.** While the request for the worker's script hung,
   two ticks each left the totals at "…" for the 15 s that they were watched. README.md promises a
   forecast "within a second". The page does the work itself only once the download has failed.
2. **A save that can't be read opens a new city without a word.** This was seen with a save that was
   cut short by hand. No ordinary way to damage one was found.
3. **The book's "everyone's average" can round a half down.** It showed 1,914 over 120, or 15.95, as
   15.9, and 15.35 as 15.3. Forecasts and each generation's totals round a half up.
4. **An open register prints only the page that's shown,** which is 25 of the 120 people at first.
5. **With dark forced colors, the charts are hard to read.** Their dots and labels are dark on
   black, and the legends lose their swatches.
