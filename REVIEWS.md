# Reviews

## 2027-01-09, at 17b2dfb

**No bug found.** I read the code, and played the built page in Chromium by mouse, keys and simulated touch.

### What I tried

- Clicks worked out from a separate model of the hill, for all three heights and all five tops, in five windows from 320 by 620 to 3000 by 2200. All 25 tries scored 99 or 100.
- About 2,500 random steps in two tabs: painting, Undo, practice, "Steeper", the logbook, reloads and starting over. No logged road changed without an erase, no practice was saved, and every try that was dropped said so.
- Storage that's full, blocked, cut short or edited by hand. Leaving the site and coming back. Keys under a dialog, a drag that ends off the road, and turning the phone during a rise.
- 200 and 2,000 nights, which open in under 2 s, and sorting the table of nights.
- The visor, verdicts, report and logbook at 50 widths from 320 to 1000, in two heights. With touch, at 720 to 730 wide, a steeper hill's verdict can be 14 pixels taller than its space, but it covers only grass.

### For the owner to decide

I saw each of these. Most are gaps that README.md names.

1. **"Steeper" stops at 65 m, and the ticket asks for 45 m.** This is README.md's open question. By my model, a pixel at 55 m is at most 30 cm of road all the way to the end of the last dash. The pixels of over 1.1 m are only near the crest, where a mark is already some 7 m off or more. So 55 m needs only a slightly looser rule, though the highest hill would also climb behind a phone's visor. At 45 m a pixel is up to 1.1 m within the last dash itself.
2. **Two slow taps on one spot can erase the logbook.** At 390 by 844 with three nights logged, scroll the report until "Hand over to a friend" is about 470 pixels down, and tap its right end twice, 0.45 s apart. "Erase" has opened under the finger, and all 18 roads go, with no way back. Taps up to 0.3 s apart are safely ignored.
3. **A night's report can name a cue that did nothing.** Scores of 30, 60, 60, 60, 60, 60 give "Lampposts gained you 10 points" and "Bends cost you 15 points". A steady 20, 35, 50, 65, 80, 95 gives "Lampposts gained you 5 points". The logbook rightly says that it's too early to tell.
4. **The score can hide what she did.** Lit roads of ×1.6 and unlit ones of ×5.4, all scoring 25, give "Lampposts made no clear difference". Four specks of 10 cm score 86. An earlier ticket accepted both.
5. **Work can go without a word in three ways.** Closing a tab loses its unfinished marks. When two tabs rise in the same millisecond, one try is lost and neither is told (six times in six, by script). And a save in the old page's format turned three finished new-order nights into old-order ones, which an earlier ticket accepted.
6. **The page doesn't say when it can't read the logbook.** With the saved text cut short, it opens on the warm-up as for a new player. The text is kept under `logbook.unread`, but nothing in the page offers it back. I could cause this only by editing storage.
