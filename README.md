# Something in Sheep's Clothing

Something is standing in the pen in a knitted sheep suit. Pull the thread, watch a silhouette come out row by row, and name it as early as you dare. The suspects are made from eleven species, and each has a lookalike, so the Wolf may be standing next to an Antlered Wolf.

    stet run --watch    # serves the page, and needs Node 22.15 or later
    stet test           # the page tests also need Chromium
    stet prove
    stet release        # writes the site to site/dist, to be served at the top of a site

It's written in Stet, whose pages are experimental. It has only been tried in Chromium.

## How to play

1. Look at how the suspects differ, and **pull the thread** with the button or the space bar.
2. **Stop it** the same way. You get one stop, and then as long as you like to think.
3. **Pick a suspect,** by clicking or by its digit. Picking also stops a thread that's still running.

A right answer earns a point for each of the 900 stitches that's still on, lucky or not. The page then shows the stitch that cleared each suspect, and sets your stop against the moment when the evidence became decisive. Below that, a map of the body shows which parts come before your right answers.

Five suits make an evening. They unravel from the hat, the socks, the tail and the nose, so that no part always shows first. Answers are kept in your browser, and a reload drops an unanswered suit at no cost. "Dare a friend" copies a link to the suit that you've just played. Only your first answer to a suit counts, and only if you've pulled its thread just once. So opening a link again gives you the wool back, but only for practice.

## The rules that it keeps

These are proved, for every lineup and round:

- **Exactly one suspect matches the hidden silhouette.** A lineup in which the culprit has a double can't be made.
- **Stitches come off in a fixed order, and never return.** The order that's worked out for a suit holds all of its stitches, row by row. No move in a round changes that order, or lowers the count of stitches that are off.
- **A right answer is lucky if, and only if, another suspect still matched everything uncovered.** The decisive stitch is the first after which none does.
- Someone who names the only suspect that fits is never called wrong or lucky.
- A right answer earns the stitches that are left, so an earlier one earns more. A wrong one earns nothing.
- A stopped thread stays stopped, and a round takes one answer. Adding a second answer for the same suit leaves the journal as it was.

Matching is exact, so the evidence can be decisive on one square of silhouette, before most people would notice it.

These are only tested:

- Dealing succeeds. Every animal that can be dealt fits inside the suit, and has a silhouette and a name of its own.
- A suspect's silhouette is its animal's shape, and the pen and the portraits draw it. The tests read back a sample of pixels.
- Which parts were showing, which part cleared a suspect, and the sums behind the evenings and the map.
- All that the page shows, and its clock, buttons, keys, links and saving, including double clicks, held keys, a hidden tab and two tabs at once.

## The code

It's all in site/src.

| Job | Files |
|-|-|
| The rules | lineup, round, puzzle, clues, journal, habits |
| The shapes | grid, suit, anatomy, animal |
| The state | game, keys |
| Painting | paint, scenery, wool, unmasking |
| The views | app, pen, controls, suspects, scoreboard, timeline, notebook, body_map, dare |

The page uses Stet's look, data table, tabs, dialog, toasts, shortcuts and icons. It leaves out tooltips, and the shortcuts' palette and help sheet, because each figure is labeled in place and each key is printed on its button.
