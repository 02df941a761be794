# Reviews

## 2027-01-09, of 5c29ad7

One small bug was found, in the layout. No wrong figure, lost move or panic was seen.

**What was tried,** on the built site in Chromium, by mouse, emulated finger and keys, from 180 to
1280 px wide. No real phone or other browser was tried, and the printed book wasn't looked at.

- Most of the ticket's cases, double taps, held keys and quick changes of draft.
- 768 random steps, shared between two tabs and mixed with reloads, which finished nine games and
  made 134 undos. Each undo removed just the last move, Undo was offered just when it should be, and
  the same save always gave the same screen.
- A browser killed after an undo, a dive and "Start over". Storage that's full, blocked or cleared.
  A frozen tab, a tab that hadn't heard of another's dive, and a script that's slow to load.
- 7,680 biographies, under all 64 sets of laws in every era, against their ledgers and bequests.

### Bug: the warning about saves can hide Undo and the question

- **Input:** a window of 375 by 553 px, as on a small phone with its browser's bars showing. Open a
  save from an earlier version, with seed 7, the laws of birth and newborn 20 just drawn, and fill
  the rest of the storage. Scroll to the foot of the page before each press, and pick "Become a
  barnacle scraper", "Live on the Rim" and "Keep an open table".
- **Right answer:** Undo and the new question can be seen. README.md says that Undo "is in sight
  after a slip on a small phone".
- **What it did:** after the second and third picks, "This game isn't being saved" lay over the
  middle of Undo. After the third it hid the word "Undo" and the question's first line. At 740 by
  360 px it hid almost all of both. Scrolling up brings them back. They stayed in sight at 320 by
  640 px, and at all three sizes when there was no warning.

### For the owner to decide

README.md names each of these gaps, or one like it. All were seen.

1. **A second tap on "Seal the laws" draws the lot, and Undo can't take that back.** "Draw the lot"
   comes up in the same place. A tap 0.38 s after the first was ignored, but one after 0.66 s drew.
   The ticket has Undo go back to "the last dive or the start of the game". Stopping at the draw
   keeps SPEC.md's rule, but leaves "Start over" as the only cure for this slip.
2. **Clearing the site's data while the page is open winds the game back, and allows a second lot.**
   Seal, reload and draw (Wim Vane), and then clear the site's data. The open page went back to "The
   laws are sealed", with no warning. It drew again (Soren Wrack), and saved the city that had been
   cleared. README.md accepts this of someone who *edits* their storage, but this takes no editing.
3. **A dive that couldn't be saved isn't final.** With an earlier version's save and full storage,
   Nils Nacre lived to his dive under the warning. A reload made him 16 again, with his luck known.
4. **Undo in one tab can overwrite the last choice of a life in another.** It did so in one of two
   tries timed for the same millisecond, and in none of four that were 5 to 100 ms apart. A person
   is unlikely to manage it.

### What README.md called proved

Four statements said more than their claims do. The program does nothing wrong in any of them.

- "The draw asks for one random number" is proved of one lot, and not of one press. A copy that cast
  two lots and played the lower first passed `stet prove`. One test failed, on a stale tab's press.
- "A home's fortune … follow[s] the charter" stops short of a life's fortune. A copy that left the
  housing law's bonus out of the ledger passed `stet prove`.
- "Only one law or circumstance can bar a given newborn" is false. Weak lungs and Bloodlines both
  bar Vesna Winkle from the divers' guild. What's proved is that the same one is always named.
- "What bars it doesn't depend on … luck" holds only for the same pearls and places left. Luck sets
  the line, and so decides who finds a street full.
