# Paint the Lane Lines

This web page is a game that shows you how your eye shrinks distance. A night crew has painted two dashes on an empty road, and you paint the next four from the driver's seat. Then the camera rises, and you see how long your dashes really are. Over a few nights, it also tells you whether lampposts, bends and hills help you or throw you off.

## Start it, and paint a road

You need Stet, and Node 22.15 or later. Run this in the project's folder, and open http://127.0.0.1:8080.

    stet run --watch

Your first road is a warm-up. Mark where each of your four dashes begins and ends, so that the dashes and gaps look as long as the crew's, and then press "Rise overhead".

For example, move the mouse off the page and use the keys. Press Shift+↑ twice and then Space, do that eight times in all, and press R. Those marks are evenly spaced on the screen, but not on the road, so the verdict says:

    Dash 4 is 26.6 m long, the size of a tennis court.
    You used 66 m of road for a 24 m job. To your eye, 10 m out there looked like 3.6 m.

There are three ways to paint.

- **With a mouse,** click at each end of a dash, or drag from one end to the other. Drag a mark to adjust it.
- **By touch,** slide a finger up beside the road, and lift it to mark. Once all eight marks are down, you can drag them. Two fingers zoom any screen, and never make or move a mark. A zoom lasts until you pinch back out.
- **With the keys,** ↑ and ↓ aim (faster with Shift), Space marks, Ctrl+Z undoes, R rises and Escape goes back.

The **visor** is the bar along the top, which says where you are. The **dashboard** is the bar along the bottom, which says what to do next and explains a mark that's refused.

## The rules

### Marks

A road is a list of points on its center line, 5 cm apart as seen from above. A mark is exactly one of those points that you can see, and it's chosen by a row of CSS pixels, so it doesn't matter how far left or right you click. Every row of road in plain sight takes a mark, from the crew's dashes to a crest or 160 m.

Dashes stay in order, and never overlap each other or the crew's. A new mark is taken if there's one left to make, it's beyond the last, and it leaves room for the rest.

Every road is **fair**, which means that it never asks for a dash beyond a crest, or where a pixel would decide the score. You can put each mark less than 80 cm beyond its right place, and moving one mark by a row changes the score by at most 1.

### The verdict

Dashes and gaps should be 3 m long, and one is **close** if it's within 60 cm of that. A mark earns 100 points, less 10 for each meter that it's off, and nothing once it's 10 m off. A road's **score** is the average. Its **stretch** is the road that you used, divided by the 24 m that the job needed, and has two decimals if it's under 0.1.

The verdict praises your dashes when all the dashes and gaps are close. Otherwise it names the dash that's furthest from 3 m, and the farther one in a tie, or the worst gap if the dashes are close. It says that you saw the distance as it is when the stretch is within 5% of right and the score is at least 90. If the stretch is under 0.25, your marks are too bunched for a verdict or a report to judge your eye.

### A night and its report

The warm-up is an unlit straight that's never logged. It comes next exactly when you've risen from neither it nor any other road since the logbook was last erased.

A **night** is six roads: bend, straight, hill, hill, straight, bend. One of each shape has lampposts. The lit roads are 2, 3 and 6 on odd nights, and 1, 4 and 5 on even ones, so that practice doesn't always favor them. Everyone gets the same roads in the same order, so friends can compare nights.

A night ends in a report on three **cues**. It compares the three lit roads with the three unlit, the bends with the straights, and the hills with the straights. A cue helped or hurt if the two average scores, rounded to whole points, are 5 or more apart. The stretches are shown too, but don't count, since at 160 m one pixel moves a stretch by almost 0.3. The report says that six roads are a small sample, and links to the logbook.

### The logbook

Once a road is logged, the visor has a Logbook button. The logbook has three parts.

- **What holds up** pools the finished nights. A **matchup** is two roads of one night that differ in just the cue, and the higher score wins it. A lead is clear when (wins − losses)² is more than 4 × (wins + losses). A cue helps you, or throws you off, when its lead is clear and the rounded averages are 5 or more points apart the same way. It makes little difference when four or more nights are pooled and the averages are under 5 apart. Otherwise it's too early to tell. Whenever the page says that bends or hills help you or throw you off, it warns that a cold start or a tired finish can look the same.
- **Near to far** charts the median of each gap and dash, over every logged road or over one kind, and names the first that isn't close. Of two middle values, it takes the lower.
- **Your roads** lists the nights, with a strip for each road. Choosing a strip, here or in a report, shows that road as you painted it.

### Practice and Back

You can practice a road that you've chosen, unless a night has one to five roads logged. If another tab begins a night while you practice, "Try again" and "Steeper" still work. Looking back and practicing save nothing, and a reload leaves them.

On a hill, a practice's verdict offers **Steeper**, though the focus stays on "Try again". It gives you the bare road with the top of the hill 10 m nearer, from the usual 105 m down to 65 m. There the button is disabled, because at 55 m the road wouldn't be fair: a pixel near the crest would be 1.1 m or more, which can cost 2 points. The hill keeps its height, its foot stays 14 m ahead, and nothing else changes. The visor says "Steeper hill", the verdict says where the top was, and "Try again" keeps the steepness.

**Back** takes one step toward your own work, which keeps its marks and their Undo. It and the Logbook button wait while the camera is moving.

- From any point of a practice, it shows that road as it counted. Practice from there begins on the original hill.
- From a logged road, it returns to the strip that you chose.
- From the logbook, it returns to whatever you opened that over. A practice is kept as it was, unless you chose another road.
- If another tab has erased the logbook since you left your work, it goes straight to the next road, or to the report if a night has just ended. Your marks are kept if that's the very road that you left. If the other tab only logs roads, Back leads where it usually does.

### Saving and erasing

A road is logged in the browser as you rise, so only your first try at it counts. A try counts exactly when the logbook is waiting for that very road, even if another tab has started over and come back to it. Otherwise the verdict says that it doesn't count, except on the warm-up, and you go on from wherever the logbook stands. If the browser can't save a road, the page says so, and after a reload that road is no longer logged.

Unfinished marks outlast a reload, but belong to their tab and go when it's closed. A reload after a night's last road opens the report, until you've made a mark on the next.

A logged road keeps its marks, shape, light and parking until you agree to erase the logbook. The report offers that as "Hand over to a friend", and the help as "Start over" once you've risen from a road. "Erase" opens in the other half of the window from your press, so it may be to the left of "Cancel". From the keyboard it's on the right, and the focus starts on "Cancel".

Unfinished marks are set aside if they're out of order or don't fit their road. So is a logbook that can't be read, or whose marks are out of order. The page then opens on the warm-up of a new one, and the visor says so until you rise. The text is kept under `logbook.unread`. If it's spoiled while a page is open, that page shows no notice, and saves the logbook that it has when you next rise.

An earlier version of the page had the **old order**: straight, straight, bend, bend, hill, hill. Its logbooks still open, with the same figures. A night that has a road logged in that order is finished in it, and its report warns that practice was counted for the bends and hills. "What holds up" counts such a night as left out, whether or not it's finished.

### Small windows

A small window crops the picture and never shrinks it, since that would make a pixel worth more. One that's under 620 pixels high scrolls, so a phone is best held upright. The dashboard stays in view unless it would cover a row that takes a mark, as it would under about 400 pixels. Under 540, the visor says to scroll, and sliding a finger scrolls the page, so tap to mark and use Undo to adjust.

Each road's briefing hangs in the sky. Where a hill leaves too little sky, it goes beside the crew's dashes, and under 540 pixels it's then left out.

## What's proved, and what's only tested

    stet prove          # proves the claims
    stet test --scripts # runs the tests, which need Chromium

### Proved

The proofs cover what the rules work out, and when the page may call its saving code. They don't cover what the page draws, which row a click lands on, or the saving itself. They say nothing about a call that panics, and those in app.stet rest on Stet's experimental model of pages. The files that are named are in site/src or its rules/ folder.

- **Each row that takes a mark has one point,** which no nearer part of the center line hides, and none is past a crest. Road in plain sight takes a mark for as long as it doesn't dip, leave the windshield or jump a row (sight.stet, job.stet).
- **You can point at each of those rows.** It has a pixel between the visor and the dashboard, on a stage of at least 320 by 620, and moving by a pixel never skips one (frame.stet).
- **Marks follow their rules** as they're added and dragged, so there's always somewhere to put the next (marks.stet, job.stet).
- **A road that passes the planner's check is fair** (job.stet).
- **The score, the stretch and the worst dash follow their rules.** Nearer marks never score less, and 100 needs every mark to be within 40 cm (score.stet).
- **The verdict praises your dashes or your eye, or calls your marks bunched, exactly when it should.** A road whose dashes are praised scores at least 70, and each label has its own dash's length (wording.stet, draw/labels.stet).
- **The report compares the right roads, and judges each cue by its rule.** If only the shape matters to your scores, the lampposts gain you nothing, and the other way around (findings.stet, route.stet).
- **A steady change isn't credited to bends or hills in a report.** That's the same rise or fall from each road to the next. The lampposts make no clear difference either, unless it's over 10 points a road. This doesn't hold in the old order (findings.stet).
- **"What holds up" pools the right nights, and its figures and conclusions follow their rules.** It never says that a cue helps or throws you off after one night, or for a steady change of any size that's the same on all the pooled nights (evidence.stet).
- **"Near to far" has the medians, and names the first slip** (spacing.stet).
- **The logbook takes just the tries that count,** under the shape and light that they were painted in. It refuses a steeper hill and is left as it was, so every hill that counts has its top at 105 m. The warm-up is never logged, and only erasing brings it back (logbook.stet).
- **The page erases only after a yes.** Every other change keeps each logged road and each night's order, so a road that you revisit has the score that it had (app.stet, logbook.stet). This doesn't cover two tabs that save at once, a tab that's still running the earlier page, or a logbook that can't be read.
- **The page checks that you're not on an old road** before it logs a road or saves your unfinished marks (app.stet).
- **"Steeper" moves only the top of the hill,** and is refused only if the new hill isn't fair or its top would be nearer than 45 m. The points that take your marks are always worked out from the hill that you're on (worksite.stet).

### Checked at run time

The planner checks each road as you arrive, and the page panics rather than offer an unfair one. It checks a steeper hill before that's offered. A saved logbook and unfinished marks are checked as they're read.

### Only tested

- **Our roads have the right shapes and spacing,** and none ends its marks before its crest or 160 m. The planner accepts the warm-up, all 180 roads before the route repeats in both orders, and each hill down to 65 m but none at 55 m.
- **A click leaves paint on its own row,** and a hill's drawn crest is within two pixels of the last row that takes a mark. These tests read pixels from the canvas. From overhead they do so on a straight road, and check the camera's arithmetic on the others.
- **No tree stands in front of a mark.** A lamppost can cross the far road on a bend, so paint is drawn over it. How the scenery looks was only checked by eye.
- **Each overhead bracket spans its own dash and leads to its own label,** and the lengths stay in view without overlapping. A test can't read letters from a canvas, so it checks where they're inked and how wide, on a straight road.
- **The page fits 15 sizes of window,** with whatever fonts the tests' browser has. The style sheets have the sizes that the proofs rely on. No bar, briefing or button covers a row that takes a mark, the dashboard never lies over a briefing, no button moves while you paint, and the verdict and the visor keep to their space. In a window that scrolls, each screen opens on what you came to see, the keys bring the road into view, and a hint says when there's more below.
- **The mouse, touch, the keys and Undo work,** through interrupted gestures, resizing and zooming. After each event, the tests check that the dashes shown from above are the ones that were scored.
- **The page hands each rule the right road, and shows its answer.** The figures, rounding, other sentences, warnings, strips and chart are compared with answers worked out by hand. That includes picking out the roads of one kind.
- **Saving and reading back work** through reloads, two tabs, full storage and text that's spoiled in 22 ways. Pressing one spot again and again never erases the logbook, and you can erase it on purpose by touch, mouse and keys.
- **Back leads where it should, and the page knows when you're on an old road,** along random paths and when another tab erases the logbook. A hill keeps its steepness when it should. The logbook works with 200 nights, and it and "Steeper" work by keys and by touch at 320 pixels.

## Limits

- Stet's pages are experimental. This one has been tried only in Chromium, with simulated touch.
- A report can name a cue that did nothing, since one bad road counts against its own shape and light. In the logbook, luck can still give a clear lead. And since bends open and close each night, with hills in the middle, no number of nights can tell their effect from a cold start or a tired finish.
- The score can hide a large difference. Roads of ×1.6 and ×5.4 can both score 32, and a cue that made that difference is said to make none.
- The score counts places and not lengths, so four specks of 10 cm, each in the middle of its dash's place, score 86.
- Since marks go by rows, 99 may be the best that a road allows, and in some windows even the best pixels can have a dash called too short. If you paint much too far, a pixel can be many meters, which changes the stretch but not the score.
- Lengths are measured as seen from above, so along the asphalt of a steeper hill they're up to 3% longer.
- The keys can move a mark only by undoing it, along with those that came after it.
- R doesn't rise on a keyboard without Latin letters, such as a Russian one. The Rise button still does.
- Large default type can push part of a button, such as "Steeper", off a narrow screen.
- The help covers the road. In a window from 500 to 620 pixels high the verdict is pinned in view, and can cover the near end of the road until you scroll.
- If two tabs save within a few milliseconds of each other, one try can be lost.
- Nothing in the page offers back a logbook that couldn't be read.
- Nights in the old order can't be compared with a friend's in the new. And the earlier page can't keep a night's order: if it logs a road after this page has, from a tab that was never reloaded or after a rollback, every night that's begun is read as being in the old order.

## A map of the code

The program is in site/src, and starts at app.stet. A file's tests and styles are beside it, under the same name. `stet release` writes the finished site to site/dist.

| Where | What it has |
|-|-|
| rules/ | These are the rules, with no vars or views. road, route, sight, frame, job and marks lay out a road and take its marks. score judges one road, findings one night, and evidence and spacing the whole logbook. |
| worksite.stet, wording.stet | The first joins a road of the route to its job, and the second puts figures into words. |
| game.stet, place.stet | game.stet holds the road, the phase and the place that you're in. place.stet defines the last two. |
| painting.stet, flight.stet | These hold your marks and the camera's height. |
| saved.stet, draft.stet | These keep the logbook and your unfinished marks in the browser. |
| shift.stet, detour.stet, erasing.stet | These move from one phase to the next, look back and return, and erase the logbook. |
| windshield.stet, keys.stet, draw/ | The first two hear the mouse, touch and keys. draw/ has the camera and all that's painted on the canvas. |
| visor.stet, dashboard.stet, briefing.stet, review.stet, help.stet | These are the views around the road. review.stet is the verdict. |
| report/, logbook/, parts/ | These are the night's report, the logbook's screen, and the views that several screens share. |
| driver.tests, layout/ | The first has the page tests' helpers, and the second the tests that measure the page. |

Outside site/src, test/zoom.mjs zooms the built page in Chromium, which a page test can't do. Stet writes proofs/ and saved/, which record the proofs that it found and the types that the page saves.

The page uses Stet's look, icons, dialog, shortcuts, tabs, undo and data_table. It leaves out these parts.

- A toast would cover the road on a phone, so notices go on the dashboard or in the visor.
- zoomable isn't needed, since the camera frames the road and a pinch is left to the browser.
- Tooltips aren't needed, since the only buttons without words are the usual ones for Undo and help.
- data_table and tree_view don't suit a night's strips, which are one drawing on a shared scale, or the logbook's list of nights, which opens on that drawing.
- The logbook isn't a dialog, since the visor stays in use above it.
