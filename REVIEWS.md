# Reviews

## 2027-01-08, at 32e59e1

I played the built page in headless Chromium, with its real clock, tabs, windows and storage. Two bugs turned up, both in rounds that come back.

### Bugs

**1. A counted answer is lost when its round is running in two windows.**

- *Input:* with nothing saved, open `/?suit=7` and pull the thread. Open `/` in a second window, so that both are in view and the round runs in both. About a second later, click the Bear in either one, without stopping first.
- *Right answer:* the evening gains the points. README.md says that the two share one thread "and the first answer counts", and that "a round that comes back isn't a second pull".
- *What it did:* in 6 tries of 70, the verdict said "+872 points", or thereabouts, but the scoreboard said "This evening 0". The saved journal had no answer, and two pulls of suit 7. There was no warning, and naming the Bear in the other window then gave "not counted", so the suit can never score.
- It depends on timing, so try it a few dozen times. It also happened in 2 of 30 tries with 500 earlier answers, and 2 of 12 with 5,000. Only the new answer went missing. With the thread stopped first, all 30 tries counted.

**2. A round that comes back in a background tab is taken for a second pull.**

- *Input:* with nothing saved, open `/?suit=7`, pull the thread, and switch to another tab at stitch 150. Quit the browser. Start it on a friend's dare, `/?suit=8`, with the last session's tabs restored. Pull and answer the dare. Then go to the restored tab, where the thread runs on from 150, and name the Bear.
- *Right answer:* it counts. The thread was pulled once, and only one tab ever had the round at a time. The ticket says that the answer "counts if it would have counted", and the same play without the restart did count, for +739. README.md says that "a round that comes back isn't a second pull", and its one exception is for two tabs that have the same round.
- *What it did:* "Well spotted!" and "748 not counted", with no warning before the answer. Closing the first tab, and opening `/` in a background tab before pulling the dare, gave "742 not counted". That's two tries of two.

### For the owner to decide

README.md's limits allow the first two, but a player could be hurt by them.

- **Opening a dare's link again misleads someone whose round is waiting.** Stop suit 10, and open `/?suit=10` again, as you would by tapping the friend's message after the phone put the tab away. The page says "Unravel it again if you like, but no more answers to it will count." Yet the round is waiting at `/`, where its answer did count, and taking up that offer is what spoils it. Should the page say that the round is waiting?
- **The Back button is enough to get wool back and score.** This is the limit about a frozen tab, and it takes just one tab. Pull suit 7, and leave for another page at about stitch 10. Go to `/`, and let the round run to 200, which settles it. Go to `/?suit=8` and pull. Go back three pages, and suit 7 is running with 883 stitches left. The Bear earned +883. Should that count?
- **A mistyped link is ignored without a word.** `/?suit=7.`, with a sentence's period stuck to it, brought back my own waiting round of suit 10. Should the page say that the link names no suit?

### What else I tried, and found right

- The proved rules, against a model that goes only by the canvases' pixels, on 40 random suits from all four edges. Each was brought back just before its decisive stitch, and on it. One portrait matched, and the pen's ink, the lineup, the verdict, the points, the decisive stitch and the number of stamps all agreed.
- A stopped round across a reload and a browser restart, eight reloads of a running one, a hidden tab, and a round with no wool left.
- Back to a page whose round had since been stopped or answered elsewhere. It didn't count twice.
- Storage that's full or blocked, Forget while the thread runs, a digit under its dialog, Ctrl with a digit, the number pad and twelve odd links.
- A whole neck drill with 20,000 saved answers. The page opened in under half a second, and a pull or an answer took under 0.3.
- The Drill buttons, by eye, at 320 and 1280 pixels. Nothing scrolled sideways at 320, 412 or 900.

I tried no other browser, and no real phone.
