# Reviews

## 2027-01-09, at 17b2dfb

**No bug found.** I read the code, and played the built page in Chromium by mouse, keys and simulated touch.

### What I tried

- Clicks worked out from a separate model of the hill, for all three heights and all five tops, in five windows from 320 by 620 to 3000 by 2200. All 25 tries scored 99 or 100.
- About 2,500 random steps in two tabs: painting, Undo, practice, "Steeper", the logbook, reloads and starting over. No logged road changed without an erase, no practice was saved, and every try that was dropped said so.
- Storage that's full, blocked, cut short or edited by hand. Leaving the site and coming back. Keys under a dialog, a drag that ends off the road, and turning the phone during a rise.
- 200 and 2,000 nights, which open in under 2 s, and sorting the table of nights.
- The visor, verdicts, report and logbook at 50 widths from 320 to 1000, in two heights. With touch, at 720 to 730 wide, a steeper hill's verdict can be 14 pixels taller than its space, but it covers only grass.

### For the owner to decide

I saw each of these. Most are gaps that README.md names.

1. **"Steeper" stops at 65 m, and the ticket asks for 45 m.** This is README.md's open question. By my model, a pixel at 55 m is at most 30 cm of road all the way to the end of the last dash. The pixels of over 1.1 m are only near the crest, where a mark is already some 7 m off or more. So 55 m needs only a slightly looser rule, though the highest hill would also climb behind a phone's visor. At 45 m a pixel is up to 1.1 m within the last dash itself.
2. **Two slow taps on one spot can erase the logbook.** At 390 by 844 with three nights logged, scroll the report until "Hand over to a friend" is about 470 pixels down, and tap its right end twice, 0.45 s apart. "Erase" has opened under the finger, and all 18 roads go, with no way back. Taps up to 0.3 s apart are safely ignored.
3. **A night's report can name a cue that did nothing.** Scores of 30, 60, 60, 60, 60, 60 give "Lampposts gained you 10 points" and "Bends cost you 15 points". A steady 20, 35, 50, 65, 80, 95 gives "Lampposts gained you 5 points". The logbook rightly says that it's too early to tell.
4. **The score can hide what she did.** Lit roads of ×1.6 and unlit ones of ×5.4, all scoring 25, give "Lampposts made no clear difference". Four specks of 10 cm score 86. An earlier ticket accepted both.
5. **Work can go without a word in three ways.** Closing a tab loses its unfinished marks. When two tabs rise in the same millisecond, one try is lost and neither is told (six times in six, by script). And a save in the old page's format turned three finished new-order nights into old-order ones, which an earlier ticket accepted.
6. **The page doesn't say when it can't read the logbook.** With the saved text cut short, it opens on the warm-up as for a new player. The text is kept under `logbook.unread`, but nothing in the page offers it back. I could cause this only by editing storage.

## 2027-01-09, second review, at 4b1788a

**One bug found.** I read the code, and played the release build in Chromium by mouse, keys and simulated touch. I had no real phone, and no other browser.

### The bug: zooming in on the report can leave her stuck on the next road

**Input.** Use touch, at 390 by 844, with three nights logged and the report open.

1. Scroll until "Work another night" is about halfway down the screen.
2. Spread two fingers just above it, to zoom in to about ×1.5, as one might to read the small print.
3. Tap "Work another night", which is still in view.

**The right answer.** She can paint the road and rise, because the controls are in view or she can zoom or pan to them. The logbook's ticket says that everything works by touch, and README.md gives no such limit.

**What it did.** The road opens still zoomed, and the picture fills the screen. The visor, the prompt, Undo and Rise are all out of view. Pinching, swiping in all four directions and double tapping don't move the view, though the same pinch zooms out on the report. The pinch also paints a mark, which she can't undo. She can make all eight marks, but can't reach Rise, and a reload keeps the zoom. It was the same at ×1.2 and ×1.9, where I didn't try all eight marks.

No logged road is lost. A new tab gets her out, without that road's marks. Turning the phone brought the dashboard into view at ×1.2, just its edge at ×1.5, and none of it at ×1.9.

### What else I tried

- Clicks worked out from a separate model, for all 72 roads of twelve nights, so for bends and straights as well as hills. I used six windows from 393 by 727 to 3440 by 1300, with pixel ratios from 1 to 2.75, and one that was scrolled. All scored 98 to 100.
- The nearest and the farthest marks that a road takes, and a 72 m dash, seen from overhead at 320 by 620 and 1280 by 560. Every length stayed in view.
- The keys after Undo is disabled, after a click on the visor or dashboard, and after each dialog. Escape under a dialog in practice, holding Enter on Rise, and undoing 130 drags.
- A double click on "Clock off" in twelve windows, which never skipped the report.
- Clearing the site's storage under the report, the logbook, a revisit and a practice. A tab that was frozen while another logged two roads, whose try was rightly dropped with a notice. Storage that was full and then freed, after which the unsaved road was saved too.
- High-contrast colors, larger default type and a Russian keyboard layout.

### For the owner to decide

I saw each of these. The first review's six still stand, since the code hasn't changed.

1. **The logbook can blame bends for a cold start.** Every night opens on a bend, and only the first night has a warm-up. Five nights of 50, 60, 60, 60, 60, 60 give "Bends throw you off." (0–5–5), and so do thirty. Three nights of warming up and then tiring, as 54, 60, 66, 66, 60, 54, give that and "Hills help you." This follows the ticket's rule, which excludes only a steady change. But README.md's only warning for the logbook is about luck, and more nights don't wash this out.
2. **The best pixels can still get a mocking headline.** At 1536 by 730, on night 3's road 2, click at 384, 361, 344, 330, 318, 309, 300 and 294. Each is the nearest pixel to its true place. The score is 99, but the headline is "Dash 4 is 2.3 m long, the size of a bicycle." That happened on 2 of the 72 roads, both in this window. The brief's rule on pixels speaks only of the score.
3. **Larger default type pushes "Steeper" partly off a narrow screen.** With the browser's font at 20 pixels in place of 16, 19 pixels of the button are cut off at 320 wide. At 24, it's 79 pixels there, and 9 at 390 wide.
4. **R doesn't rise on a Russian keyboard layout,** though Ctrl+Z undoes. The Rise button is still there.
