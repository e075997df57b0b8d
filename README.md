# Something in Sheep's Clothing

Something is standing in the pen in a knitted sheep suit. Pull the thread, watch a silhouette come out row by row, and name it as early as you dare. The suspects are made from eleven species, and each has a lookalike, so the Wolf may be standing next to an Antlered Wolf.

    stet run --watch    # serves the page, and needs Node 22.15 or later
    stet test           # the page tests also need Chromium
    stet prove
    stet release        # writes the site to site/dist, to be served at the top of a site

It's written in Stet, whose pages are experimental. It has only been tried in Chromium.

## How to play

1. Look at how the suspects differ, and **pull the thread** with the button or the space bar.
2. **Stop it** the same way. You get one stop, and then as long as you like to think.
3. **Pick a suspect,** by clicking or by its digit. Picking also stops a thread that's still running.

A right answer earns a point for each of the 900 stitches that's still on, lucky or not. The page then shows the stitch that cleared each suspect, and sets your stop against the moment when the evidence became decisive. Below that, a map of the body shows which parts come before your right answers.

The notebook counts an answer toward every part that was showing, or toward its **latest clue** alone. That's the part that cleared the last suspect to be cleared before you stopped, even if the culprit lacks it. If one stitch cleared several, it goes by the first in the lineup. An answer has no clue if nobody had been cleared, but is still among the right answers and the totals. "You rely most on…" goes by the clues of right answers. Answers that were saved before clues were kept get theirs as the page opens, and the notebook says so if that takes a while.

A wrong answer **overlooks** a part if the suspect you named had been cleared when the thread stopped. It's the part that the timeline gives for that suspect. Otherwise it was a fair guess, and the verdict says which. The notebook's "Blind spots" tab counts these for each part, in its table and on the map. Answers that an older page saved overlook nothing. A part's **delay** is the median number of stitches by which you stopped after the decisive one, rounded down, over the sure answers that it settled. Your blind spot is the part that you've overlooked most. A tie goes to the longer delay, where even 0 is longer than none, and then to the first row.

Five suits make an evening. They unravel from the hat, the socks, the tail and the nose, so that no part always shows first. Answers are kept in your browser. "Dare a friend" copies a link to the suit that you've just played. Only your first answer to a suit counts, and only if you've pulled its thread just once. So opening a link again gives you the wool back, but only for practice.

If you reload between the pull and the answer, or close the page and open it later, your round **comes back** where it was. A stopped thread is still stopped, and the page welcomes you back. A running one runs on, and the time away costs no wool. Your answer is judged and counted as it would have been. A link still deals its own suit from the first stitch, even if it's that round's, and the round waits until you open the page without one. Pulling any other thread drops it, even a drill's, but "Forget my answers" doesn't. If the round couldn't be saved or can't be read, you get a fresh suit, and your answers are unharmed.

A round can also come back while its first tab is still open. The two then share one thread, so wool that comes off in one is off in both, a stop holds in both, and the first answer counts. If a third tab drops that round while it's running, it stays with the tab that pulled it last, and going on in the other is a second pull.

A **drill** is five different suits that one part settles, drawn at random from those that you haven't met. Start one from "Blind spots", or leave it, before the thread is pulled or after an answer. Starting one replaces any that's under way, and a reload drops it, with its round. Its points aren't counted, and all that the notebook keeps is how many of the five were sure, once the fifth is answered. Pulling a drill's suit is meeting it, so it can't score later. Afterwards the evening carries on, with the very suit that you put aside if you hadn't pulled it. A dare's link stays in the address meanwhile, so a reload brings that back too.

If the saved answers can't be read, the page says so at the top of the window until you pull the thread, and the notebook starts again. If a round has come back, it says so once that thread has stopped. The browser keeps a copy of the damaged text, as `journal.unread`, until "Forget my answers", which erases every copy of the journal. That button shows whenever there's an answer, a drill's result or damaged text to erase. It leaves a drill that's under way running.

The space bar plays from anywhere but another button, which it presses. A held key or a double click counts once, and the main button ignores a second press within 0.4 seconds. The thread waits while its tab is hidden. The pen and the main button fit together in any window from 320 by 320 pixels up. From 360 by 720 up, all of the suspects show with them while the thread runs, and in a smaller window you may have to scroll to some.

## Its limits

These are all meant.

- **"Forget my answers" also forgets which suits were seen.** So someone can look under the wool, forget, reopen the link and score.
- **A suit that's pulled twice doesn't count,** even for a friend who opens a dare's link again in the middle of it, and pulls. A round that comes back isn't a second pull. The page can't see a pull in another browser, or one that couldn't be saved. Nor can a tab that the browser has frozen see what became of its round, if that came back elsewhere and has since been dropped.
- **Only one round is kept,** which is the last to be pulled in this browser, in any tab. A browser that crashes may lose its last minute of saves, and then bring back an earlier stitch, or no round.
- **A dropped suit is free.** A reload drops a suit that hasn't been pulled, and pulling a link's suit drops one that has. So the best evening can be made of easy suits alone.
- **A lucky answer earns as much as a sure one.** A blind guess can earn 900, while a sure answer at the last stitch earns nothing.
- **A tab that still has an older page open drops what it doesn't know** when it saves, which is what was overlooked and the drills' results. It neither keeps its own round nor drops the one that's kept.
- **Matching is exact,** so the evidence can be decisive on one square, before most people would notice it.

## The rules that it keeps

Each rule in bold is proved, for every puzzle and round. The line under it says where the proof stops.

- **Exactly one suspect matches the hidden silhouette.** Each suspect is judged by its own animal's shape, and a lineup in which the culprit has a double can't be made.
  - It's only tested that dealing succeeds, and that every animal fits inside the suit, and has a shape and a name of its own. A deal that did have a double would stop with an error.
- **A suit's draws start from its own number,** however large.
  - A number must always deal the same suit, since dares and saved answers go by it. The rest of that is only tested, against fingerprints of about 270 suits, with numbers of every length. Those cover the order, the lineup, the culprit and every suspect's parts.
- **Stitches come off in a fixed order.** Every puzzle's order holds all of the suit's stitches, row by row from that puzzle's edge.
  - The order within a row, where the thread turns at each end, is only tested.
- **Stitches never return during a round.** Once the thread is pulled, no move changes the order, lowers the count of stitches that are off, restarts a stopped thread or changes an answer. A stop takes hold at once, the answer is the suspect who was named, and dealing does nothing between the pull and the answer.
  - The compiler lets the page's handlers change the round only by those moves, as long as nothing is added to the few lines of current.stet. Those lines are only tested.
  - A reload carries on the same round, by the next rule. Opening a suit's link again starts another, with all of the wool, which is why not every answer counts.
- **A round that comes back is the same suit, with the same suspects in the same places,** the same stitches off, and its thread stopped or running as it was. So its answer gets the same verdict and points. Moving its bookmark on never puts wool back or restarts the thread.
  - That's proved from the round to its bookmark, to the saved text and back. That the page saves each stitch and the stop, which round it keeps, when it brings one back, and that two tabs share a thread are only tested.
- **Only choosing a suspect records an answer,** so coming back adds nothing to the evening or the notebook. Bringing a round back saves nothing, and keeping one writes only to its own place in the browser.
  - It's only tested that nothing but a click or a digit chooses one, and that the evening and the notebook show just what they did before the reload.
- **An answer counts if, and only if, it's outside a drill, it's the first to its suit, and the journal has no second pull of that thread.** So if two tabs both pull a suit before either answers, neither counts.
  - The compiler lets other files add to a journal only by that rule. That the page saves each pull and answer, empties the journal only after a yes, and shows "not counted" is only tested. The rule goes by what this browser has saved, as the limits above say.
- **A right answer is lucky if, and only if, another suspect still matched everything uncovered.** A suspect matches just when it fills the same uncovered squares as the culprit, and the decisive stitch is the first after which no other does. Someone who names the only suspect that fits is never called wrong or lucky.
- **A right answer earns the stitches that are left,** so an earlier one earns more. A wrong one earns nothing.
  - The sums behind the evenings and the map are only tested.
- **An answer's clue is the part that cleared the last suspect to be cleared,** or the first of those in the lineup, and there's none just when nobody had been. It's always in a bare square that tells some suspect from the culprit, so it never comes from under the wool. A sure answer's clue is the part that settled it.
  - That's proved of the entry that's made for the journal. The notebook's counts and sentence, and the wording of the verdict, are only tested, on drawn suits and on both sides of each stitch that clears a suspect.
- **Nothing that was still under the wool is called overlooked.** An answer overlooks a part just when the suspect who was named no longer matched. It's the part that cleared them, and is in a bare square that tells them from the culprit.
  - That's proved of the entry that's made for the journal, and of the function that the verdict asks. The verdict's wording is only tested, on both sides of a stitch that clears a suspect.
- **No part has been overlooked more often than the blind spot,** and there is one if anything has been overlooked.
  - The delays, the ties, and what the table and the map show are only tested.
- **Every suit of a drill is settled by that drill's part.** No suit comes twice, none had been met when it was drawn, and none is the one that was put aside. That one stays put aside when another drill takes over.
  - It's only tested that the search for a suit ends, that the page puts the drill's suit in the pen, and that it brings back the one that was put aside.
- **No drill's answer changes the counted answers, which make up the evening and the best.** It changes nothing in the journal but its own part's last drill, and that only as the fifth answer, to the number of the five that were sure. A pull changes no answer either.
  - The compiler lets the page count an answer only through the method that this is proved of. That the page tells it of the drill under way is only tested.
- **Giving older answers their clues loses no answer,** and changes nothing else in the journal.
  - That they get the clue that they would get today is only tested.
- **The pen is painted from what's judged:** the culprit's squares under the stitches that are off, and wool for just the rest.
  - That's proved of what `draw_suit` hands to the painters. That it gets the current round, and the painting itself, are tested by reading back every square near the thread and a sample of the others. The portraits, their orange patch and the unmasked culprit are only tested, also by their pixels.
- **What follows an answer goes by the very stitch where you stopped.** That covers who's stamped "Still matched", which strands are rivals, and the verdict, points, timing and parts that are recorded. The stitch and the part that clear each suspect are proved too.
  - The order in which the parts appeared is only tested, at every stitch of four suits. That the page shows the stamps and strands is tested on both sides of two stitches that clear a suspect.

The rest of what the page shows is only tested, as are its clock, buttons, keys, links, saving and forgetting. The tests include double clicks, held keys, a hidden tab, two tabs at once and windows of 80 sizes.

The proofs are about calls that finish. Indexes, arithmetic and `require` lines that aren't proved are checked as the page runs.

## The code

It's all in site/src.

| Job | Files |
|-|-|
| The rules | lineup, round, bookmark, puzzle, clues, journal, habits, blind_spots, drill |
| The shapes | grid, suit, anatomy, animal |
| The state | current, game, shelf, keys |
| Painting | paint, scenery, wool, unmasking |
| The views | app, pen, controls, suspects, scoreboard, timeline, notebook, body_map, dare |

The page uses Stet's look, data table, tabs, dialog, toasts, shortcuts and icons. It leaves out tooltips, and the shortcuts' palette and help sheet, because each figure is labeled in place and each key is printed on its button, except on a touch screen.
