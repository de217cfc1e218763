# Paint the Lane Lines

A night crew has painted two dashes on an empty road. You paint the next four from the driver's seat, and then the camera rises to show what distance did to your spacing. A night is six roads: a straight, a bend and a hill, each with and without lampposts. Its report says how much you compress distance, and which cues helped.

- **Mouse:** click where each dash begins and ends, or drag from one end to the other. Drag a mark to adjust it.
- **Touch:** slide a finger up beside the road, and lift it to mark. Once all eight marks are down, you can drag them.
- **Keyboard:** ↑ and ↓ aim (faster with Shift), Space marks, Ctrl+Z undoes, and R rises.

Dashes and gaps should be 3 m long. A mark earns 100 points, less 10 for each meter that it's off, and a road's **score** is the average. Its **stretch** is the road that you used, divided by the 24 m that the job needed. A cue counts as helping or hurting at 5 points or more. A road is saved in the browser when you rise, and only the first try at it counts.

It's written in Stet, whose pages are experimental. It has been tried only in Chromium, with simulated touch. Running it needs Node 22.15 or later, and the page tests need Chromium.

    stet run --watch    # serves it at http://127.0.0.1:8080
    stet prove          # proves the claims
    stet test           # runs the tests
    stet release        # writes the site to site/dist

## The rules

A road is a list of points on its center line, 5 cm apart. A mark is one of those points, chosen by a row of pixels, so it doesn't matter how far left or right you click. A pixel here is a CSS pixel.

### Proved

These hold for any list of points, and are claims in site/src/rules.

**Every mark is exactly one visible point.** Each row that takes a mark has one point, which projects onto that row. No earlier part of the center line is in its line of sight (sight.stet). On a stage of at least 320 by 620 pixels, all of those rows fit between the visor and the dashboard, and moving by a pixel never skips one (frame.stet).

**Dashes stay in order, and never overlap** each other or the crew's, as marks are added and dragged. A new mark is taken exactly when there's one left to make, it's beyond the last, and it leaves room for the rest. So there's always somewhere to put the next (marks.stet, job.stet).

**No dash is asked for beyond a crest, or where a pixel would decide the score.** No mark can go past a crest. Each place that's asked for has a markable point less than 80 cm beyond it. Moving one mark by a row changes the road's score by at most 1 in 100 (sight.stet, job.stet). You may still paint much too far, up to the crest or 160 m. A pixel can be many meters out there, which changes the stretch, but those marks earn nothing either way.

Also, each night has every shape of road both lit and unlit (route.stet), and logging a road never changes an earlier one (logbook.stet). The page calls its function that erases the logbook only after a yes (app.stet), which is proved under Stet's experimental model of pages.

### Only tested

- The planner refuses a road that would be unfair. That it accepts ours is tested for all 180 roads before the route repeats.
- That the lists of points have the right shapes and spacing, and that no tree stands in front of a mark. A lamppost can cross the far road on a bend, so paint is drawn over it.
- That the canvas draws marks where the rules put them, from the cab and from overhead. The tests read pixels back on a straight road, and check the camera's arithmetic on the others.
- The mouse, touch, the keys and Undo, with interrupted gestures, resizing, reloads, two tabs and full storage.
- The figures, sentences and strips of the verdict and the report, against answers worked out by hand.

The lengths that are lettered on the canvas, and how the scenery looks, were only checked by eye.

## Choices that the brief left open

- A small window crops the picture and never shrinks it, since that would make a pixel worth more. One that's under 620 pixels high scrolls, so a phone is best held upright.
- Everyone gets the same roads in the same order, so friends can compare nights.
- Lampposts come first in every other pair of roads, so that practice doesn't always favor them. Bends and hills always come after the straights, so practice does flatter those. The report is a toy, and says that six roads are a small sample.

## The code

In site/src, rules/ has the rules, with no vars or views. draw/ has the camera and all that's painted on the canvas, and report/ has the night's report. game.stet, painting.stet, flight.stet and saved.stet hold the state, and shift.stet moves from one phase to the next.

The page uses Stet's look, icons, dialog, shortcuts, undo and data_table. It leaves these parts:

- toasts, since a refused mark is explained on the dashboard, where the player is already reading, and a toast would cover the road on a phone.
- zoomable, since the camera frames the road by itself, and zooming from the cab would change the illusion that's being measured.
- tooltips, since the only buttons without words are the usual ones for Undo and help.
- data_table for the six strips in the report, which are one drawing on a shared scale. The table of nights does use it.
