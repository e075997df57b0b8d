# Something in Sheep's Clothing

This is a game about recognizing an animal from as little of it as you dare. Something is standing in the pen in a knitted sheep suit, and its suspects are pictured beside it. You unravel the suit, watch a silhouette come out, and name the culprit. The page then shows when you could have known. Over many rounds, it shows which parts of an outline you rely on, and which you overlook.

## Start it

The game is a web page written in Stet, whose pages are experimental. It needs Node 22.15 or later, and has only been tried in Chromium. Run this in the project's folder, and open <http://127.0.0.1:8080>.

    stet run --watch

## Play a round

1. Look at how the suspects differ. They're made from eleven species, and each has a lookalike, so the Wolf may stand next to an Antlered Wolf.
2. **Pull the thread** with the main button or the space bar.
3. **Stop it** the same way. You get one stop, and then as long as you like to think.
4. **Pick a suspect** with a click or its digit. Picking also stops a thread that's still running.

A right answer earns a point for each of the 900 stitches that's still on, and a wrong one earns nothing. A suspect is *cleared* once the uncovered part of the silhouette differs from theirs, and the stitch that clears the last innocent one *settles* the suit. A right answer is *lucky* before that stitch, and *sure* from then on.

### An example

Every suit has a number and a link. Open <http://127.0.0.1:8080/?suit=7>, where a Bear, a Stag and a Camel each stand beside a lookalike with another tail. Pull the thread, and stop it about eight seconds later, with 759 stitches left. Pick the Bear, and the page says:

> +759 points
>
> Well spotted! It was the Bear.
>
> You stopped 3 stitches after the tail had settled it.

If you miss that stitch, the figures follow your own stop. With more than 762 left, another suspect still matches, so the page says "Lucky!" If you play the link again, the points are "not counted".

### After the answer

The timeline shows the stitch that cleared each suspect, and sets your stop against the decisive one. "Dare a friend" copies the suit's link. "Next suit" deals another, and five suits make an *evening*. They unravel from the hat, the socks, the tail and the nose, so that no part always shows first.

Your browser keeps your answers. The *notebook*, at the foot of the page, maps them onto the body. It shows which parts were the *clue* before your right answers, and which part is your *blind spot*. From there you can start a *drill*, which is five practice suits that one part settles.

## What's proved, and what's only tested

The proofs cover what the page works out, for every suit and round. What it then shows, in words, figures and pictures, is only tested. So are its clock, buttons, keys and links, and what the browser does with a save. The proofs are about calls that finish, and any index, sum or `require` that isn't proved is checked as the page runs.

Each rule below is proved, and the line under it says where its proof stops.

- **Exactly one suspect matches the hidden silhouette,** and each is judged by its own animal's shape.
  - Each deal checks that the culprit has no double, and would stop with an error if it had. It's only tested that every animal fits inside the suit, and has a shape and a name of its own.
- **A suit's random draws start from its number,** and all of its stitches come off in a fixed order, row by row from its own edge.
  - A number must always deal the same suit, even after an update, since links and saves go by it. That's only tested, on about 270 suits, and so is the order within a row.
- **Stitches never return during a round.** Once the thread is pulled, no move changes the order, restarts a stopped thread or changes the answer, and no other suit can be dealt before the answer. A stop takes hold at once.
  - That's proved of one round in one open page. The few lines in current.stet that make its moves are only tested.
- **An answer is judged fairly, at the very stitch where you stopped.** That covers who was named, the verdict, the points, the parts that were showing, and the stitch and the part that clear each suspect. A right answer is lucky just when another suspect still matched every uncovered square. Naming the only suspect that fits is never called wrong or lucky.
  - The order in which the parts appeared is only tested, and so are an evening's total and the best evening.
- **The pen is painted from what's judged.** It gets the culprit's squares under the stitches that are off, and wool for just the rest.
  - The painting itself is only tested, by its pixels, as are the portraits and the unmasked culprit.
- **An answer counts just when it's outside a drill, it's the first to its suit, and no second pull of that suit has been noted.** Only choosing a suspect records one, and noting a pull changes none. No pull is noted as a round comes back or runs on.
  - It's only tested that each real pull is noted, and that a second unanswered round of the suit is taken for a second pull.
- **A round that comes back after a reload is the same round,** with the same suspects in the same places, the same stitches off, and its thread stopped or running as it was. Saving a stitch or a stop never puts wool back, restarts the thread, touches the answers or changes which round was pulled last. Nor does an answer change that.
  - It's only tested that the page saves each stitch and the stop, that the right round comes back, and that two tabs share its thread.
- **Mending the saved answers loses none.** An answer that another window saved over is put back from a copy, called a receipt, unless everything has been forgotten. That changes no other answer, and never lets a suit score twice. Giving older answers their clues changes nothing else.
  - It's only tested that the last five answers have receipts, that those are read before each save and erased when you forget, and that an older answer gets the clue that it would get today.
- **Clues and overlooked parts follow [their rules](#the-notebook), and never come from under the wool.** A sure answer's clue is the part that settled it. If anything has been overlooked, there's a blind spot, and no part has been overlooked more often.
  - The notebook's counts, delays and ties are only tested, and so is its choice of the part that you rely on most.
- **A drill's part settles each of its suits.** None comes twice, none had been met, and none is the suit that was put aside, which stays so if another drill takes over. A drill changes no counted answer, evening or best. Only its fifth answer changes the notebook, which keeps how many of the five were sure.
  - It's only tested that the search for a suit ends, that the page puts the right suit in the pen, and that it treats an answer as a drill's while one is under way.

Every other rule on this page is only tested.

## The fine points

### Rounds that come back, and second pulls

The last round that you pulled in this browser, in any tab, comes back when you open the page without a link, until it's answered. A stopped thread gets a welcome, and a running one runs on, with no wool lost for the time away. It's judged and counted as it would have been. If it couldn't be saved or can't be read, you get a fresh suit, and your answers are unharmed.

Pulling any other thread, even a drill's, drops that round. A dropped round no longer comes back, but a tab that still has it can finish it and score. All the tabs that have one round share its thread, dropped or not, and so does a page that the Back button restores. Wool that comes off in one is off in all, a stop holds in all, and the first answer counts.

A link always deals its suit from the first stitch, and leaves your round waiting. Once a suit has been pulled twice, no more answers to it count in either round, even if you only opened a friend's dare again by mistake. If the link's suit has a waiting round that could still count, the page therefore says so, and offers "Back to my round".

### The notebook

The notebook counts an answer toward every part that was showing, or toward its **latest clue** alone. That's the part that cleared the last suspect to be cleared before you stopped, even if the culprit lacks it. If one stitch cleared several, it goes by the first in the lineup. An answer has no clue if nobody had been cleared, but is still among the right answers and the totals. "You rely most on…" goes by the clues of right answers.

A wrong answer **overlooks** the part that had cleared the suspect you named. If that suspect still matched, it was a fair guess, and the verdict says which. The "Blind spots" tab counts these for each part, in its table and on the map. A part's **delay** is the median number of stitches by which you stopped after the decisive one, rounded down, over the sure answers that it settled. Your blind spot is the part that you've overlooked most. A tie goes to the longer delay, where even 0 is longer than none, and then to the first row.

Answers that an older page saved overlook nothing. Any that lack a clue get one as the page opens, and the notebook says so if that takes a while.

### Drills

You can start a drill from "Blind spots", or leave it, before the thread is pulled or after an answer. Its suits are drawn at random, and pulling one is meeting it, so it can't score later. Starting a drill replaces any that's under way, and a reload drops it, with its round.

A suit that you hadn't pulled is put aside, and the evening carries on with it afterwards. A dare's link stays in the address meanwhile, so a reload brings that back too.

### Saving and forgetting

An answer that has been saved and counted stays until you forget it, even if another window saves at the same moment.

If the saved answers can't be read, the notebook starts again, and the browser keeps the damaged text as `journal.unread`. The page says so at the top of the window until you pull the thread. If a round has come back, it says so once that thread has stopped.

"Forget my answers" shows whenever there's an answer, a drill's result or damaged text to erase. After a yes, it erases every copy of those, and the rounds that were dropped. It leaves the round that would come back, and any drill that's under way.

### Keys, windows and pictures

The space bar plays from anywhere but another button, which it presses. A held key or a double click counts once. The thread waits while its tab is hidden.

The pen and the main button fit together in any window from 320 by 320 pixels up. From 360 by 720 up, all of the suspects show with them while the thread runs, and in a smaller window you may have to scroll to some. If the browser restarts its graphics, every picture is painted again as soon as it has recovered, or when you return to the tab.

## Its limits

These are all meant.

- **Forgetting also forgets which suits were seen.** So someone can look under the wool, drop or answer that round, forget, reopen the link and score.
- **The page knows only what this browser saved.** It can't see a pull in another browser, or a pull or a stitch that couldn't be saved. A crash may lose the last minute of saves, and then bring back an earlier stitch, or no round.
- **The Back button can show an earlier stitch,** if that round has since been answered elsewhere.
- **A dropped suit is free.** A reload drops a suit that hasn't been pulled, and another pull drops one that has. So the best evening can be made of easy suits alone.
- **A lucky answer earns as much as a sure one.** A blind guess can earn 900, while a sure answer at the last stitch earns nothing.
- **A tab with an older page may fail to save its answer, so reload it first.** If it does save, it may drop what it doesn't know, such as what was overlooked and the drills' results. Its round may not come back, and it doesn't drop the one that's kept. If you forget your answers there and play on, the last five can return.
- **Clicks in two windows within a few milliseconds can clash.** One can undo the other's "Forget my answers", or lose a drill's result or the note of a pull. If both answer the same round, both say that they counted, and only one is kept.
- **A mistyped link is treated as no link.**
- **The main button ignores a second press for just 0.4 seconds,** so a slower double click spends the stop.
- **A high-contrast theme loses the timeline's strands and the keys' colors.** The figures beside them still show.
- **Matching is exact,** so one square can settle a suit before most people would notice it.

## The code

    stet test           # runs the tests, and needs Chromium for the page's
    stet prove          # proves the claims
    stet release        # writes the site to site/dist, to be served at the top of a site
    test/graphics.mjs   # restarts a real Chromium's graphics under that site
    slow/windows.mjs    # races two of its real windows, for some minutes

The code is all in site/src, where x.tests has the tests of x.stet.

| Job | Files |
|-|-|
| The rules | lineup, round, bookmark, puzzle, clues, journal, habits, blind_spots, drill |
| The shapes | grid, suit, anatomy, animal |
| Playing | current, game, keys |
| Keeping answers | answers, old_clues, damage, forgetting |
| Keeping rounds | shelf, round_store |
| Painting | paint, scenery, wool, unmasking |
| The views | app, picture, pen, controls, suspects, scoreboard, timeline, notebook, body_map, dare |
| Tests that cross files | layout, second_pull, two_tabs, waiting |
| The tests' shared steps | player |

The page uses Stet's look, data table, tabs, dialog, toasts, shortcuts and icons. It leaves out tooltips, and the shortcuts' palette and help sheet, because each figure is labeled in place and each key is printed on its button, except on a touch screen.
