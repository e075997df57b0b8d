# Reviews

The four bugs below have been fixed. Those of the questions that remain are among README.md's limits.

## 2027-01-08, at 32e59e1

I played the built page in headless Chromium, with its real clock, tabs, windows and storage. Two bugs turned up, both in rounds that come back.

### Bugs

**1. A counted answer is lost when its round is running in two windows.**

- *Input:* with nothing saved, open `/?suit=7` and pull the thread. Open `/` in a second window, so that both are in view and the round runs in both. About a second later, click the Bear in either one, without stopping first.
- *Right answer:* the evening gains the points. README.md says that the two share one thread "and the first answer counts", and that "a round that comes back isn't a second pull".
- *What it did:* in 6 tries of 70, the verdict said "+872 points", or thereabouts, but the scoreboard said "This evening 0". The saved journal had no answer, and two pulls of suit 7. There was no warning, and naming the Bear in the other window then gave "not counted", so the suit can never score.
- It depends on timing, so try it a few dozen times. It also happened in 2 of 30 tries with 500 earlier answers, and 2 of 12 with 5,000. Only the new answer went missing. With the thread stopped first, all 30 tries counted.

**2. A round that comes back in a background tab is taken for a second pull.**

- *Input:* with nothing saved, open `/?suit=7`, pull the thread, and switch to another tab at stitch 150. Quit the browser. Start it on a friend's dare, `/?suit=8`, with the last session's tabs restored. Pull and answer the dare. Then go to the restored tab, where the thread runs on from 150, and name the Bear.
- *Right answer:* it counts. The thread was pulled once, and only one tab ever had the round at a time. The ticket says that the answer "counts if it would have counted", and the same play without the restart did count, for +739. README.md says that "a round that comes back isn't a second pull", and its one exception is for two tabs that have the same round.
- *What it did:* "Well spotted!" and "748 not counted", with no warning before the answer. Closing the first tab, and opening `/` in a background tab before pulling the dare, gave "742 not counted". That's two tries of two.

### For the owner to decide

README.md's limits allow the first two, but a player could be hurt by them.

- **Opening a dare's link again misleads someone whose round is waiting.** Stop suit 10, and open `/?suit=10` again, as you would by tapping the friend's message after the phone put the tab away. The page says "Unravel it again if you like, but no more answers to it will count." Yet the round is waiting at `/`, where its answer did count, and taking up that offer is what spoils it. Should the page say that the round is waiting?
- **The Back button is enough to get wool back and score.** This is the limit about a frozen tab, and it takes just one tab. Pull suit 7, and leave for another page at about stitch 10. Go to `/`, and let the round run to 200, which settles it. Go to `/?suit=8` and pull. Go back three pages, and suit 7 is running with 883 stitches left. The Bear earned +883. Should that count?
- **A mistyped link is ignored without a word.** `/?suit=7.`, with a sentence's period stuck to it, brought back my own waiting round of suit 10. Should the page say that the link names no suit?

### What else I tried, and found right

- The proved rules, against a model that goes only by the canvases' pixels, on 40 random suits from all four edges. Each was brought back just before its decisive stitch, and on it. One portrait matched, and the pen's ink, the lineup, the verdict, the points, the decisive stitch and the number of stamps all agreed.
- A stopped round across a reload and a browser restart, eight reloads of a running one, a hidden tab, and a round with no wool left.
- Back to a page whose round had since been stopped or answered elsewhere. It didn't count twice.
- Storage that's full or blocked, Forget while the thread runs, a digit under its dialog, Ctrl with a digit, the number pad and twelve odd links.
- A whole neck drill with 20,000 saved answers. The page opened in under half a second, and a pull or an answer took under 0.3.
- The Drill buttons, by eye, at 320 and 1280 pixels. Nothing scrolled sideways at 320, 412 or 900.

I tried no other browser, and no real phone.

## 2027-01-08, a second look, at 0b0ad0d

I played the released page in headless Chromium, and looked where the review above didn't. Two more bugs turned up. The code is as it was then, so bugs 1 and 2 are still open, and I didn't try them again.

### Bugs

**3. A stopped dare doesn't come back, if another window's thread was running when it was pulled.**

- *Input:* with nothing saved, open `/?suit=7` and `/?suit=10` in two windows that are both in view. Pull suit 7, and leave it running. About a second later, pull suit 10 and stop it. Reload suit 10's window.
- *Right answer:* suit 10 is back, stopped, and can count. The ticket says that "pulling another suit's thread drops" the earlier round, and README.md that the kept round "is the last to be pulled in this browser, in any tab".
- *What it did:* in 8 tries of 80, the reload brought back suit 7, running, with no warning. Suit 10's round was gone. Its link then said "You’ve met this one before.", and the Wolf gave "896 not counted", so the dare can never score.
- It depends on timing, so try it a few dozen times. With suit 7 stopped first, suit 10 was the kept round in all 25 tries. Unlike bug 1, the windows have different rounds, and it's the round that's lost, before any answer.

**4. The pen and the portraits stay blank after the browser resets its graphics.**

- *Input:* open `/?suit=10`, pull the thread, and stop it. Then have the browser restart its graphics process, as it does when that crashes or the system ends it. I sent the DevTools command `Browser.crashGpuProcess`. The page lives on, and every canvas gets `contextlost` and then `contextrestored`.
- *Right answer:* the pictures come back. SPEC.md has the suspects "pictured beside the pen", and the player may take "as long as you like to think".
- *What it did:* the pen, all six portraits and the body map went blank. They were still blank after 30 seconds and a resize, while the page said "Compare what’s showing with the suspects, and pick one." An answer still counts, though it can only be a guess. If the reset comes before the pull, or while the thread runs, the wool is drawn again as it unravels, but the portraits stay empty, and the silhouette is nearly black on a dark panel.
- It happened in 7 tries of 7, with accelerated canvases and without, and in a hidden tab too. A reload mends it, but nothing says so, and in a drill that costs the drill. I forced the reset, so I can't say how often players meet one.

### For the owner to decide

- **A tab with an older page can lose whole answers, which isn't what README.md's limit says.** Keep suit 7 open in the page of f0c3b26, from before blind spots. In today's page, name the Soft-pawed Camel at about 30 in suit 40218. Then play suit 7 in the old tab. It showed "+892 points" and "Your changes couldn't be saved on this device.", and after a reload the evening had 0. Nothing that was overlooked was dropped. The pages of d6c6012 and 58577ad also saved nothing, and that of ca38810 saved its answer. Should the limit say to reload such a tab before playing?
- **A glance at the page in a second tab can spoil a running round.** Pull suit 7, and open `/` in a new tab, where it runs on for a moment. In that tab go to `/?suit=8`, play it, and close the tab. The first tab runs on without a word, and then the Bear gives "850 not counted", in two tries of two. No wool had come back. README.md's rule about a third tab allows it, though it takes only two. Should the page say so before the answer?
- **A slow double click spends the stop.** Two clicks on "Pull the thread", 0.45 seconds apart and marked as a double click, stopped it at stitch 6. README.md gives the 0.4 seconds, but also says that a double click counts once, and systems often allow 0.5. Should the main button go by the system's double click too, as the suspects do?
- **In a high-contrast theme, the timeline has no strands,** and the map's key has no colors. The figures beside them still show. Does that matter?

### What else I tried, and found right

- The notebook and the scoreboard, after each of 80 answers, against a model that goes only by the timeline's words. The evening, the best, the totals, the latest clues, what's relied on, the overlooked counts, the delays and the blind spot all agreed. That took in suits 0 and 999999999, and stops at 0 and 900.
- Answers that were saved by real builds of those four older pages. Each kept its points and had its clue, and suit 987654324 had the same suspects in all of them.
- A double tap or click on each Drill button, in seven windows. In 14 windows, the dialog's "Forget" never came under the button that opens it.
- Back to a page after an answer, or a Forget, in a later one. It showed the right evening, and brought no forgotten answer back.
- A French keyboard's digits with Shift, a digit with Alt or Meta, a digit that has no suspect, and the space bar under the dialog.
- Sorting the notebook's table, the link that "Dare a friend" copies, and a round that comes back on a site without HTTPS.

I tried no other browser, and no real phone.
