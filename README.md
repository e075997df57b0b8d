# Something in Sheep's Clothing

Something is standing in the pen in a knitted sheep suit. Pull the thread, watch a silhouette come out row by row, and name it as early as you dare. The suspects are made from eleven species, and each has a lookalike, so the Wolf may be standing next to an Antlered Wolf.

    stet run --watch    # serves the page, and needs Node 22.15 or later
    stet test           # the page tests also need Chromium
    stet prove
    stet release        # writes the site to site/dist, to be served at the top of a site
    test/graphics.mjs   # restarts a real Chromium's graphics under that site
    slow/windows.mjs    # races two of its real windows, for some minutes

It's written in Stet, whose pages are experimental. It has only been tried in Chromium.

## How to play

1. Look at how the suspects differ, and **pull the thread** with the button or the space bar.
2. **Stop it** the same way. You get one stop, and then as long as you like to think.
3. **Pick a suspect,** by clicking or by its digit. Picking also stops a thread that's still running.

A right answer earns a point for each of the 900 stitches that's still on, lucky or not. The page then shows the stitch that cleared each suspect, and sets your stop against the moment when the evidence became decisive. Below that, a map of the body shows which parts come before your right answers.

The notebook counts an answer toward every part that was showing, or toward its **latest clue** alone. That's the part that cleared the last suspect to be cleared before you stopped, even if the culprit lacks it. If one stitch cleared several, it goes by the first in the lineup. An answer has no clue if nobody had been cleared, but is still among the right answers and the totals. "You rely most on…" goes by the clues of right answers. Answers that were saved before clues were kept get theirs as the page opens, and the notebook says so if that takes a while.

A wrong answer **overlooks** a part if the suspect you named had been cleared when the thread stopped. It's the part that the timeline gives for that suspect. Otherwise it was a fair guess, and the verdict says which. The notebook's "Blind spots" tab counts these for each part, in its table and on the map. Answers that an older page saved overlook nothing. A part's **delay** is the median number of stitches by which you stopped after the decisive one, rounded down, over the sure answers that it settled. Your blind spot is the part that you've overlooked most. A tie goes to the longer delay, where even 0 is longer than none, and then to the first row.

Five suits make an evening. They unravel from the hat, the socks, the tail and the nose, so that no part always shows first. Answers are kept in your browser. "Dare a friend" copies a link to the suit that you've just played. Only your first answer to a suit counts, and only if you've pulled its thread just once. So opening a link again gives you the wool back, but only for practice.

If you reload between the pull and the answer, or close the page and open it later, your round **comes back** where it was. A stopped thread is still stopped, and the page welcomes you back. A running one runs on, and the time away costs no wool. Your answer is judged and counted as it would have been. A link still deals its own suit from the first stitch, even if it's that round's, and the round waits until you open the page without one. If it's that link's suit and could still count, the page says that it's waiting, and offers "Back to my round". Pulling the link's thread instead spoils both rounds. Pulling any other thread drops the round, even a drill's, but "Forget my answers" doesn't. If the round couldn't be saved or can't be read, you get a fresh suit, and your answers are unharmed.

A round can also come back while its first tab is still open. The two then share one thread, so wool that comes off in one is off in both, a stop holds in both, and the first answer counts. A round that's been dropped no longer comes back, but any tab that has it can still finish it and score, and those tabs go on sharing its thread. So does a page that the Back button restores.

An answer that has been saved and counted stays until you forget it, even if another window saves at the same moment. If the browser restarts its graphics, every picture is painted again as soon as it has recovered, or when you return to the tab.

A **drill** is five different suits that one part settles, drawn at random from those that you haven't met. Start one from "Blind spots", or leave it, before the thread is pulled or after an answer. Starting one replaces any that's under way, and a reload drops it, with its round. Its points aren't counted, and all that the notebook keeps is how many of the five were sure, once the fifth is answered. Pulling a drill's suit is meeting it, so it can't score later. Afterwards the evening carries on, with the very suit that you put aside if you hadn't pulled it. A dare's link stays in the address meanwhile, so a reload brings that back too.

If the saved answers can't be read, the page says so at the top of the window until you pull the thread, and the notebook starts again. If a round has come back, it says so once that thread has stopped. The browser keeps a copy of the damaged text, as `journal.unread`, until "Forget my answers", which erases every copy of the journal, and the rounds that were dropped. That button shows whenever there's an answer, a drill's result or damaged text to erase. It leaves a drill that's under way running.

The space bar plays from anywhere but another button, which it presses. A held key or a double click counts once, which for the main button means that it ignores a second press within 0.4 seconds. The thread waits while its tab is hidden. The pen and the main button fit together in any window from 320 by 320 pixels up. From 360 by 720 up, all of the suspects show with them while the thread runs, and in a smaller window you may have to scroll to some.

## Its limits

These are all meant.

- **"Forget my answers" also forgets which suits were seen.** So someone can look under the wool, drop or answer that round, forget, reopen the link and score.
- **A suit that's pulled twice doesn't count,** even for a friend who opens a dare's link again in the middle of it, and pulls. A round that comes back isn't a second pull. The page can't see a pull in another browser, or a pull or a stitch that couldn't be saved.
- **Only one round comes back,** which is the last to be pulled in this browser, in any tab. A browser that crashes may lose its last minute of saves, and then bring back an earlier stitch, or no round.
- **A dropped suit is free.** A reload drops a suit that hasn't been pulled, and pulling a link's suit drops one that has. So the best evening can be made of easy suits alone.
- **A lucky answer earns as much as a sure one.** A blind guess can earn 900, while a sure answer at the last stitch earns nothing.
- **A tab with an older page may fail to save its answer, so reload it first.** If it does save, it may drop what it doesn't know, such as what was overlooked and the drills' results. Its round may not come back, and it doesn't drop the one that's kept. If you forget your answers there and play on, the last five can return.
- **Clicks in two windows within a few milliseconds can still clash,** though a hand can hardly make them. One can undo the other's "Forget my answers", or lose a drill's result or the note of a pull. If both answer the same round, both say that they counted, and only one is kept.
- **A mistyped link is treated as no link,** so it brings back your waiting round, or deals a fresh suit.
- **The main button goes by its 0.4 seconds, even for a slower double click,** whose second click then spends the stop.
- **A high-contrast theme loses the timeline's strands and the keys' colors.** The figures beside them still show.
- **Matching is exact,** so the evidence can be decisive on one square, before most people would notice it.

## The rules that it keeps

Each rule in bold is proved, for every suit and round. Any line under it says where the proof stops.

They all share one gap. The proofs cover what the page works out. What it then shows, in words, figures and pictures, is only tested, and so are its clock, buttons, keys and links. What the browser does with a save isn't proved either, so it's only tested that an answer stays saved.

- **Exactly one suspect matches the hidden silhouette.** Each suspect is judged by its own animal's shape.
  - It's only tested that every animal fits inside the suit, and has a shape and a name of its own. Each deal checks that the culprit has no double, and would stop with an error if it had.
- **A suit's random draws start from its own number,** however large.
  - The whole rule is that a number always deals the same suit, even after an update, since dares, saved answers and a kept round go by it. The rest of that is only tested, on about 270 suits with numbers of every length.
- **Stitches come off in a fixed order.** It takes in every stitch, row by row from the edge where that suit starts.
  - The order within a row is only tested.
- **Stitches never return during a round.** Once the thread is pulled, no move puts wool back, changes the order, restarts a stopped thread or changes an answer. A stop takes hold at once, the answer is the suspect who was named, and no other suit can be dealt before it.
  - That's proved of one round in one open page, which can change it only by those moves, through a few tested lines in current.stet. Opening the suit's link again starts another round, with all of the wool. A crash can also show an earlier stitch, and so can a page that the Back button restores, if its round has been answered elsewhere.
- **A round that comes back is the same suit, with the same suspects in the same places,** the same stitches off, and its thread stopped or running as it was. So its answer gets the same verdict and points. Updating the kept round never puts wool back or restarts the thread.
  - That's proved of turning a round into text, and reading it back. It's only tested that the page saves each stitch and the stop, and that two tabs share a thread.
- **Saving a stitch, a stop or an answer never changes which round was pulled last.**
  - It's only tested that this is the round that comes back, that an answered one doesn't, and that a link says when its round is waiting.
- **An answer counts if, and only if, it's outside a drill, it's the first to its suit, and no second pull of that thread has been noted.**
  - No pull is noted as a round comes back or runs on. It's only tested that each real pull is noted, and that an answer is spoiled just when another unanswered round of its suit is saved too.
- **Putting back an answer that another window saved over loses no other,** changes none, and never lets a suit score twice. Answers are put back from copies, called receipts, and every receipt's suit ends up answered, unless the journal is empty, as it is once forgotten.
  - It's only tested that the last five answers have receipts, and that those are read before each save, and erased when you forget.
- **Only choosing a suspect records an answer,** so a round that comes back adds nothing to the evening or the notebook until then. The round itself is saved apart from the answers.
  - It's only tested that coming back takes nothing away from them, that only a click or a digit chooses a suspect, and that "Forget my answers" waits for a yes.
- **A right answer is lucky if, and only if, another suspect still matched everything uncovered.** A suspect matches when it fills just the same uncovered squares as the culprit. The decisive stitch is the first after which no other suspect does. Someone who names the only suspect that fits is never called wrong or lucky.
- **A right answer earns the stitches that are left,** so an earlier one earns more. A wrong one earns nothing.
  - Adding them up into evenings, and finding the best one, are only tested.
- **An answer's clue is the part that cleared the last suspect to be cleared.** If one stitch cleared several, it goes by the first in the lineup, and there's no clue just when nobody had been cleared. A clue never comes from under the wool, and a sure answer's is the part that settled it.
  - The notebook's counts, and its choice of the part that you rely on most, are only tested.
- **Nothing that was still under the wool is called overlooked.** An answer overlooks a part just when the suspect who was named no longer matched. It's the part that cleared them.
- **No part has been overlooked more often than the blind spot,** and there is one if anything has been overlooked.
  - The delays and the ties are only tested.
- **Every suit of a drill is settled by that drill's part.** No suit comes twice, none had been met when it was drawn, and none is the one that was put aside. That one stays put aside when another drill takes over.
  - It's only tested that the search for a suit ends, that the page puts that suit in the pen, and that it brings back the one that was put aside.
- **No drill's answer changes your counted answers, your evening or your best.** Only the fifth changes anything in the notebook, which is that part's last drill, to the number of the five that were sure. Noting a pull changes no answer either.
  - That the page treats an answer as a drill's while one is under way is only tested.
- **Giving older answers their clues loses no answer,** and changes nothing else.
  - That they get the clue that they would get today is only tested.
- **The pen is painted from what's judged:** the culprit's squares under the stitches that are off, and wool for just the rest.
  - That's proved of which squares and stitches are chosen for painting. The painting itself is only tested, by its pixels, as are the portraits and the unmasked culprit.
- **An answer is judged at the very stitch where you stopped.** That covers its verdict and points, who still matched, which parts were showing, and how far the stop was from the decisive stitch. The stitch and the part that clear each suspect are proved too.
  - The order in which the parts appeared is only tested.

The tests include double clicks, held keys, a hidden tab, two tabs at once, two windows that hear of each other's saves late, restarted graphics and windows of 80 sizes.

The proofs are about calls that finish. Indexes, arithmetic and `require` lines that aren't proved are checked as the page runs.

## The code

It's all in site/src.

| Job | Files |
|-|-|
| The rules | lineup, round, bookmark, puzzle, clues, journal, habits, blind_spots, drill |
| The shapes | grid, suit, anatomy, animal |
| The state | current, game, answers, old_clues, damage, forgetting, shelf, round_store, keys |
| Painting | paint, scenery, wool, unmasking |
| The views | app, picture, pen, controls, suspects, scoreboard, timeline, notebook, body_map, dare |

The page uses Stet's look, data table, tabs, dialog, toasts, shortcuts and icons. It leaves out tooltips, and the shortcuts' palette and help sheet, because each figure is labeled in place and each key is printed on its button, except on a touch screen.
