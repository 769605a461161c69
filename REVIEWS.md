# Reviews

## 2027-01-08, after the handful (db77a8b)

I read the rules, the views and the claims. In Chromium I tried handfuls and full shakes in and across
rounds, a full air, following, Bring back, a reload, double clicks, a drag that ends off the seed,
150 random steps, a notebook of all 357 designs, and widths from 320 to 1366, most with a touch
screen. Outside the page I flew 120 later copies of every design in each recording. None blew up,
and the longest flight took 101 seconds. I found no wrong score or count, no lost result and no
panic. I had no real GPU or phone.

A design is (wing, weight). "Wait" means until nothing is flying, with Keep shaking off.

### Bugs

All three are on phones.

1. **The scoreboard scrolls sideways.**
   - Input: open the page at 390 by 844, and scroll down to the scoreboard.
   - Right: README.md says "On a phone nothing scrolls sideways", and so does the ticket.
   - Seen: the table is 512 pixels wide, and scrolls sideways by 154. Flying, Usual and Longest are
     out of sight. Scrolling to them takes the designs' names and points off the screen. It
     overflows at each width that I tried from 320 to 540, and fits at 600.
2. **The sliders shrink to nothing on a narrower phone.**
   - Input: open the page on a touch screen 360 wide, and slide Wing or Weight.
   - Right: a slider can be set to each of its values, as it can at 390.
   - Seen: each is 18.5 pixels wide, which is little more than its knob. Dragged a pixel at a time,
     Wing gives only 2, 8, 15 and 18, and Weight only -10, -2, 6 and 10. At 320 both are 0 wide.
     The seed's picture is still there to drag.
3. **The notebook cuts its best scores short on a narrower phone.**
   - Input: on a touch screen 360 or 375 wide, make the first design (9, 6), shake, and wait. Choose
     Warm noon, wait, choose Gusty evening, wait, and open the notebook.
   - Right: Pink's row has ★11,715 for the morning and ★25,388 in all, as it does at 1130. Those
     are the figures that a child opens it to compare.
   - Seen: "★11,…" and "★25,…" at 360, and "★11,7…" and "★25,3…" at 375. They fit at 390.

### For the owner to decide

README.md or a claim allows each of these. I tried them all.

1. **After a handful, shaking never gives a new design its trial.** This is README.md's open
   question. Make the first design (10, 1), drop a handful, and shake the tree. The line still read
   "Not tried in these gusts yet." at 1,010 of each, and in the game alone at 11,010. Nothing on the
   page says how to get the trial. The next design, (6, 0), then reads just "Trial: 2,114 points.",
   with no comparison. Watching a few and then shaking is the natural order, so I'd settle this first.
2. **Paint can go with a warning that's too brief to read.** Wait, make the four designs (9, 6),
   (8, 6), (7, 6) and (6, 6), shake three times, and make the first (5, 6). The hint says only "The
   air is full." Keep tapping the tree, five times a second. The warning showed for one frame, and
   then (10, 0) had "No paint". Should the hint warn while the air is full too?
3. **Bringing a design back can cost it its own paint.** Make those same four designs, drop a
   handful, and make the second (5, 6). Its tab takes Poppy, while (10, 0) still has that color in
   the notebook. Bring back (10, 0) on the first tab, and it's Gold. The hint warns of "Gold and
   Poppy", and the next handful takes both, though one new design needed only one color.
4. **Follow a seed may pass over the handful.** Leave Keep shaking on, and drop a handful at 60
   seconds. At 63, 66 and 69 seconds the game picks a seed of the tree's own shake for Poppy, Gold
   and Teal. With the handful at 10, 25 or 30 seconds, it picked the handful's.
5. **A new round ends the ribbons of seeds that are still flying.** Drop a handful, and eight seconds
   later reshape a design and drop another. The first handful flies on with no ribbons, so it's hard
   to count where it comes down.
