# Paint the Lane Lines

A night crew has painted two dashes on an empty road. You paint the next four from the driver's seat, and then the camera rises to show what distance did to your spacing. A night is six roads: bend, straight, hill, hill, straight, bend, with lampposts on one of each shape. Its report says how much you compress distance, and which cues helped. A new player first paints a warm-up, which is in no report.

- **Mouse:** click where each dash begins and ends, or drag from one end to the other. Drag a mark to adjust it.
- **Touch:** slide a finger up beside the road, and lift it to mark. Once all eight marks are down, you can drag them. In a window under 540 pixels high, sliding scrolls the page, so tap to mark and use Undo to adjust. Two fingers zoom any screen, and never make or move a mark. A zoom lasts from one screen to the next, until you pinch back out.
- **Keyboard:** ↑ and ↓ aim (faster with Shift), Space marks, Ctrl+Z undoes, and R rises. To move a mark, undo it and make it again.

Dashes and gaps should be 3 m long. A mark earns 100 points, less 10 for each meter that it's off, and a road's **score** is the average. Its **stretch** is the road that you used, divided by the 24 m that the job needed. It has two decimals if it's under 0.1, and under 0.25 your marks are too bunched for a verdict or a report to judge your eye. A cue counts as helping or hurting at 5 points or more. A road is saved in the browser when you rise, and only the first try at it counts. Until then, its marks outlast a reload, but not the closing of their tab. If the saved logbook can't be read, the page opens on the warm-up of a new one, and the visor says so until you rise. The unreadable text is then kept under `logbook.unread`, though nothing offers it back.

It's written in Stet, whose pages are experimental. It has been tried only in Chromium, with simulated touch. Running it needs Node 22.15 or later, and the page tests need Chromium.

    stet run --watch    # serves it at http://127.0.0.1:8080
    stet prove          # proves the claims
    stet test --scripts # runs the tests
    stet release        # writes the site to site/dist

## The logbook

One night is too few roads to tell which cues help. Once a road is logged, the visor has a Logbook button, and Back (or Escape) returns you to where you were, with your marks and Undo.

- **What holds up** pools the finished nights in the new order. A **matchup** is two roads of one night that differ in just the cue, and the higher score wins it. A lead is clear when (wins − losses)² is more than 4 × (wins + losses). A cue helps you, or throws you off, when that lead is clear and its average is 5 or more points the same way. It makes little difference when four or more nights are pooled and the averages are under 5 apart. Otherwise it's too early to tell. Bends open and close each night, and hills come in the middle, so a cold start or a tired finish can look the same as their helping you or throwing you off. Scores can't tell the two apart, however many nights you work, and the page warns of that whenever it says either of bends or hills.
- **Near to far** charts the median of each gap and dash over every logged road, or over one kind of road, and names the first that's over 60 cm from 3 m. Of two middle values, it takes the lower.
- **Your roads** lists the nights. Choosing a strip, there or in a report, shows that road as you painted it. You can practice it, unless a night has one to five roads logged. Practice is never saved.

A reload leaves the logbook or practice. If another tab erases the logbook, Back takes you to wherever it now stands.

## A steeper hill

On a hill, the practice verdict has a third button, **Steeper**. It gives you the bare road with the top of the hill 10 m nearer: 95 m instead of 105, then 85, 75 and 65, where the button is disabled. The hill keeps its height, and its foot stays 14 m ahead. The light, the parking, the crew's dashes and the scoring stay as they were.

Hills stop at 65 m because the brief never allows a dash beyond a crest, or where a pixel would decide the score. At 55 m the crest is within scoring range of the last mark, and one pixel there is 1.1 m of road or more, which can cost 2 points.

The visor then says "Steeper hill", and the verdict says where the top was. "Try again" keeps the steepness, and so does opening the logbook and coming back. Back shows the road as it counted, and practice from there begins on the original hill. Like any practice, it's never saved.

## The rules

A road is a list of points on its center line, 5 cm apart as seen from above. A mark is one of those points, chosen by a row of pixels, so it doesn't matter how far left or right you click. A pixel here is a CSS pixel.

### Proved

The proofs cover what the rules work out, and when the page may call its saving code. They don't cover what the page draws, which row a click lands on, or that the page hands each rule the right road and shows its answer. Nor do they cover saving the logbook and reading it back. All of that is only tested. They say nothing about a call that panics, and those in app.stet rest on Stet's experimental model of pages. The files that are named are in site/src or its rules/ folder.

#### Painting

**Every mark is exactly one visible point.** Each row that takes a mark has one point of the road, and no nearer part of the center line hides it (sight.stet). Each of those rows has a pixel between the visor and the dashboard, and moving by a pixel never skips one (frame.stet). That needs a stage of at least 320 by 620 pixels, and the style sheets' sizes are only tested.

**Road in plain sight takes a mark.** Every row beyond the crew's paint does, for as long as the road doesn't dip, leave the windshield, jump a row or pass 160 m (sight.stet, job.stet). That our roads do none of those before their crest or 160 m is only tested.

**Dashes stay in order, and never overlap** each other or the crew's, as marks are added and dragged. A new mark is taken exactly when there's one left to make, it's beyond the last, and it leaves room for the rest. So there's always somewhere to put the next (marks.stet, job.stet).

**No dash is asked for beyond a crest, or where a pixel would decide the score.** Every road is checked for this before you paint it, and what's proved is that the check is enough. On a road that passes, you can put each mark less than 80 cm beyond its right place, and moving one mark by a row changes the score by at most 1 in 100 (job.stet). No mark can go past a crest on any road (sight.stet). You may still paint much too far, where a pixel can be many meters. That changes the stretch, but those marks earn nothing either way.

**The score and the stretch are as defined above.** Nearer marks never score less, and 100 needs every mark to be within 40 cm. The worst dash, which the verdict may name, is the one whose length is furthest from 3 m, and the farther one in a tie (score.stet).

**Praise is earned, and each label has its own dash's length.** The verdict calls every dash close to 3 m exactly when all the dashes and gaps are within 60 cm of that, and such a road scores at least 70. It says that you saw the distance as it is exactly when the stretch is within 5% of right and the score is at least 90, and that your marks were too bunched exactly when the stretch is under 0.25 (wording.stet, draw/labels.stet). The other sentences, and rounding a length or a stretch, are only tested.

#### A night's report

**Each cue is set against that night's roads that lack it.** A night has each shape of road both lit and unlit. The three lit roads are compared with the three unlit, and the bends and the hills with the straights. A cue helps or hurts exactly when those averages, rounded to whole points, are 5 or more apart. So if only the shape matters to your scores, the lampposts gain you nothing, and the other way around (findings.stet, route.stet).

**Steady improvement isn't credited to bends or hills.** If your score rises or falls by the same amount on every road of a night, they gain you nothing. The lampposts make no clear difference either, unless that amount is over 10 points (findings.stet). This doesn't hold for a night in the old order, which had the straights first and is described below.

The report can still name a cue that did nothing, since one bad road counts against its own shape and light.

#### The logbook's findings

**"What holds up" weighs each cue as described above.** It pools just the finished nights in the new order, and each matchup is two roads of one night that differ in just the cue. The wins, losses, ties, averages and conclusions all follow their rules (evidence.stet).

**It never says that a cue helps or throws you off after one night, or for a steady change.** A steady change is the same rise or fall from each road to the next, however large, with one amount for all the pooled nights (evidence.stet). Luck can still give a clear lead, and for bends and hills so can a cold start or a tired finish. The warning about those is only tested.

**"Near to far" has the medians, and names the first slip,** as described above (spacing.stet). Picking out the roads of a kind is only tested.

#### What's saved

**A try counts exactly when it's on the road that the logbook is waiting for,** and is logged under the shape and light that it was painted in (logbook.stet). If the browser can't save it, the page says so, and after a reload that road is no longer logged.

**The warm-up is never logged as a road.** It comes next exactly when you've done neither a road nor a warm-up, and only erasing the logbook brings it back (logbook.stet).

**A logged road keeps its marks, shape, light and parking until you agree to erase it.** So a road that you revisit has the score that it had. The page erases only after a yes, and every other change keeps each logged road and each night's order (app.stet, logbook.stet, findings.stet). The three one-line functions that do the writing are only tested. This doesn't cover two tabs that save within a few milliseconds of each other, a tab that's still running the old page, or a saved logbook that can't be read, which is set aside.

**Looking back and practicing save nothing.** What's proved is that the page checks that you're doing neither before it logs a road or saves your unfinished marks (app.stet). That the check gives the right answer, and that Back restores your marks and Undo, is only tested.

#### A steeper hill

**A steeper hill is never logged.** The logbook refuses one and is left as it was, so no finding changes. Every hill that counts has its top at 105 m (logbook.stet). That it leaves your unfinished marks alone rests on the check above.

**"Steeper" moves only the top of the hill, by 10 m.** It's refused only if the new hill fails the check on crests and pixels, or its top would be nearer than 45 m (worksite.stet). That the check stops all of our hills at 65 m is only tested.

**Your marks are measured on the hill that you see.** What's proved is that the points that take your marks are always worked out from the hill that you're on, and are never left over from another (worksite.stet). That its curve has the right foot, top and height, and that the canvas shows the same hill, is only tested.

### Checked at run time

- The planner makes the check on crests and pixels as you arrive at each road, and the page panics rather than offer an unfair one. That it accepts ours is tested in both orders, for the warm-up and all 180 roads before the route repeats.
- The planner checks a steeper hill before it's offered, and "Steeper" is disabled if it's refused. That it accepts every hill down to 65 m, and none at 55 m, is tested for each height and each way of parking.
- A saved logbook is checked as it's read, and is set aside if a road's marks are out of order. So are an unfinished road's marks, if they're out of order or don't fit it.

### Only tested

- That the lists of points have the right shapes and spacing, and that no tree stands in front of a mark. A lamppost can cross the far road on a bend, so paint is drawn over it.
- That a click leaves paint on its own row, on straights, bends, hills and steeper hills, and that a hill's drawn crest is within two pixels of the last row that takes a mark. These tests read pixels back from the canvas. From overhead they do so on a straight road, and check the camera's arithmetic on the others.
- That no bar, briefing or button covers a row that takes a mark, that the dashboard never lies over a briefing, and that the verdict stays in the space that's left for it. The page is measured in 15 sizes of window, with whatever fonts the tests' browser has. The help dialog does cover the road. In a window from 500 to 620 pixels high the verdict is pinned in view, and can cover the near end of the road until you scroll.
- That in a window that scrolls, each screen opens on what you came to see, the keys bring the rows that take a mark into view, and a hint says when there's more below. And that no button moves while you paint.
- That each overhead bracket spans its own dash and leads to its own label, and that the lengths stay in view without overlapping, for generated marks and windows. A test can't read letters from a canvas, so it checks where the lengths are inked and how wide, on a straight road.
- The mouse, touch, the keys and Undo, with interrupted gestures, resizing, reloads, two tabs and full storage. After each of their events, the tests check that the dashes shown from above are the ones that were scored.
- That every screen can be zoomed in and back out, that you can finish a road that opened zoomed, and that no gesture with two fingers changes a mark. A page test can't keep a zoom, so test/zoom.mjs drives Chromium itself.
- That pressing one spot again and again never erases the logbook, for drawn spots and scrolls in five windows, and that you can erase it on purpose by touch, mouse and keys.
- That you're told when the logbook can't be read, for text that's cut short or spoiled in 22 ways, and that the notice fits the visor.
- The figures, sentences and strips of the verdict, the report and the logbook, against answers worked out by hand. So are the chart's bars, and its line at 3 m.
- That looking back and practicing leave the saved logbook and your marks as they were, along random paths, through reloads, and when another tab erases the logbook. And that the logbook works with 200 nights, by keys, and by touch at 320 pixels.
- That "Try again" and the logbook keep a hill's steepness, that Back restores the original, and that "Steeper" works by keys and by touch.

How the scenery looks was only checked by eye.

## Choices that the brief left open

- Cues are judged by score alone, since a far pixel mustn't decide a finding: at 160 m, one moves the stretch by almost 0.3. But a mark earns nothing once it's 10 m off, so roads of ×1.6 and ×5.4 can both score 32, and a cue that made that difference is said to make none. The report gives the stretches beside the scores.
- The score counts places and not lengths, so four specks of 10 cm, each in the middle of its dash's place, score 86. And since marks go by rows, 99 may be the best that a road allows. In some windows even the best pixels, scoring 99, can have a dash called too short.
- An unfinished road is kept for its own tab alone, so closing the tab loses it. A reload after a night's last road opens the report, until you've made a mark on the next.
- The keyboard moves a mark by undoing it, so the marks that came after it have to be made again too.
- R doesn't rise on a keyboard without Latin letters, such as a Russian one. The Rise button still does.
- Large default type can push part of a button, such as "Steeper", off a narrow screen.
- A small window crops the picture and never shrinks it, since that would make a pixel worth more. One that's under 620 pixels high scrolls, so a phone is best held upright. The dashboard stays in view as it scrolls, unless that would cover a row that takes a mark, as it would under about 400 pixels. Under 540, the visor says to scroll.
- The briefing hangs in the sky. Where a hill leaves too little sky for it, it goes beside the crew's dashes. In a window under 540 pixels high the dashboard needs that space, so there a hill has no briefing.
- The warm-up is an unlit straight. Once you've risen from it, only starting over or handing over brings it back, and the help offers to start over from then on. A logbook that has a road needs no warm-up.
- When you ask to start over or hand over, "Erase" opens in the other half of the window from your press, so it may be to the left of "Cancel". From the keyboard it's on the right, and the focus starts on "Cancel".
- A try counts if the logbook is waiting for that very road as you rise, even if another tab has started over and come back to it. Otherwise the verdict says that it doesn't count, and you go on from wherever the logbook stands. The warm-up never counts, so it has no such notice.
- Everyone gets the same roads in the same order, so friends can compare nights, apart from those in the old order.
- The lit roads are 2, 3 and 6 on odd nights, and 1, 4 and 5 on even ones, so that practice doesn't always favor them. The report is a toy, says that six roads are a small sample, and points to the logbook.
- The logbook compares averages after rounding them to whole points, as the report does, so its words agree with the figures beside them. It counts an unfinished night in the old order as left out, since finishing that won't add it to the pool.
- A page that's open when the saved text is spoiled goes on with the logbook that it has, and saves that when you next rise. So it shows no notice.
- The Logbook button and Back wait while the camera is moving.
- You can leave a practice at any point, and Back then shows that road as it counted. You can also open the logbook from a practice and come back to it, but choosing another road drops it. "Try again" still works if another tab has begun a night meanwhile.
- "Steeper", like "Try again", still works if another tab has begun a night, and the focus stays on "Try again". Lengths on a steeper hill are measured as seen from above, as on any road. Along the asphalt they're up to 3% longer.
- If another tab erases the logbook while you're looking back, Back goes straight to the next road, or to the report if a night has just ended. Your marks are kept if that's the very road that you left. If the other tab only logs roads, or had erased the logbook before you left, Back returns to where you were, and the rule above decides whether your try counts.
- The old page's order was straight, straight, bend, bend, hill, hill. A logbook that it saved still opens, with the same figures. A night that has a road logged in that order is finished in it, and its report warns that practice was counted for the bends and hills. The old page can't keep a night's order: if it logs a road after this page has, from a tab that was never reloaded or after a rollback, every night that's begun is read as being in the old order.

## The code

In site/src, rules/ has the rules, with no vars or views. draw/ has the camera and all that's painted on the canvas, report/ has the night's report, and logbook/ has the logbook's screen. game.stet, painting.stet, flight.stet, draft.stet and saved.stet hold the state, and shift.stet moves from one phase to the next. detour.stet sets your work aside while you look back, and returns you to it. test/ has the script that zooms the built page.

The page uses Stet's look, icons, dialog, shortcuts, tabs, undo and data_table. It leaves these parts:

- toasts, since one would cover the road on a phone. A refused mark is explained on the dashboard, where the player is already reading, and an unreadable logbook in the visor.
- zoomable, since the camera frames the road by itself. A pinch is left to the browser, which enlarges the whole page.
- tooltips, since the only buttons without words are the usual ones for Undo and help.
- data_table for the six strips in the report, which are one drawing on a shared scale. The table of nights does use it.
- tree_view and data_table for the logbook's list of nights, since a night opens on that same drawing, and not on rows.
- dialog for the logbook, since the visor stays in use above it, as it does above the report.
