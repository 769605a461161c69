# Reviews

The bugs below have since been mended, apart from the second look's third, which README.md now
allows for. The first review's first question has been answered, and the other questions are open.

## 2027-01-08, after the handful (db77a8b)

I read the rules, the views and the claims. In Chromium I tried handfuls and full shakes in and across
rounds, a full air, following, Bring back, a reload, double clicks, a drag that ends off the seed,
150 random steps, a notebook of all 357 designs, and widths from 320 to 1366, most with a touch
screen. Outside the page I flew 120 later copies of every design in each recording. None blew up,
and the longest flight took 101 seconds. I found no wrong score or count, no lost result and no
panic. I had no real GPU or phone.

A design is (wing, weight). "Wait" means until nothing is flying, with Keep shaking off.

### Bugs

All three are on phones.

1. **The scoreboard scrolls sideways.**
   - Input: open the page at 390 by 844, and scroll down to the scoreboard.
   - Right: README.md says "On a phone nothing scrolls sideways", and so does the ticket.
   - Seen: the table is 512 pixels wide, and scrolls sideways by 154. Flying, Usual and Longest are
     out of sight. Scrolling to them takes the designs' names and points off the screen. It
     overflows at each width that I tried from 320 to 540, and fits at 600.
2. **The sliders shrink to nothing on a narrower phone.**
   - Input: open the page on a touch screen 360 wide, and slide Wing or Weight.
   - Right: a slider can be set to each of its values, as it can at 390.
   - Seen: each is 18.5 pixels wide, which is little more than its knob. Dragged a pixel at a time,
     Wing gives only 2, 8, 15 and 18, and Weight only -10, -2, 6 and 10. At 320 both are 0 wide.
     The seed's picture is still there to drag.
3. **The notebook cuts its best scores short on a narrower phone.**
   - Input: on a touch screen 360 or 375 wide, make the first design (9, 6), shake, and wait. Choose
     Warm noon, wait, choose Gusty evening, wait, and open the notebook.
   - Right: Pink's row has ★11,715 for the morning and ★25,388 in all, as it does at 1130. Those
     are the figures that a child opens it to compare.
   - Seen: "★11,…" and "★25,…" at 360, and "★11,7…" and "★25,3…" at 375. They fit at 390.

### For the owner to decide

README.md or a claim allows each of these. I tried them all.

1. **After a handful, shaking never gives a new design its trial.** This is README.md's open
   question. Make the first design (10, 1), drop a handful, and shake the tree. The line still read
   "Not tried in these gusts yet." at 1,010 of each, and in the game alone at 11,010. Nothing on the
   page says how to get the trial. The next design, (6, 0), then reads just "Trial: 2,114 points.",
   with no comparison. Watching a few and then shaking is the natural order, so I'd settle this first.
2. **Paint can go with a warning that's too brief to read.** Wait, make the four designs (9, 6),
   (8, 6), (7, 6) and (6, 6), shake three times, and make the first (5, 6). The hint says only "The
   air is full." Keep tapping the tree, five times a second. The warning showed for one frame, and
   then (10, 0) had "No paint". Should the hint warn while the air is full too?
3. **Bringing a design back can cost it its own paint.** Make those same four designs, drop a
   handful, and make the second (5, 6). Its tab takes Poppy, while (10, 0) still has that color in
   the notebook. Bring back (10, 0) on the first tab, and it's Gold. The hint warns of "Gold and
   Poppy", and the next handful takes both, though one new design needed only one color.
4. **Follow a seed may pass over the handful.** Leave Keep shaking on, and drop a handful at 60
   seconds. At 63, 66 and 69 seconds the game picks a seed of the tree's own shake for Poppy, Gold
   and Teal. With the handful at 10, 25 or 30 seconds, it picked the handful's.
5. **A new round ends the ribbons of seeds that are still flying.** Drop a handful, and eight seconds
   later reshape a design and drop another. The first handful flies on with no ribbons, so it's hard
   to count where it comes down.

## 2027-01-08, a second look (debdc57)

I looked where the review above didn't. In Chromium I left the page alone for 61 minutes of its own
clock, and then played on. I tried tablets, short windows and phones on their sides, sorting by each
column, pinches and canceled touches on the tree, drags that end off the forest, and some keys. I
followed darts and gliders to the ground, lost the GPU while following, hid the tab, and ran at 12
and 144 frames a second. Outside the page I read each design's habit in still air. I found no wrong
score or count, no lost result and no panic, and the JavaScript heap stayed at 6 to 7 MB through the
hour. I had no real GPU or tablet.

A design and "wait" are as above. To "try the four gliders", make the designs (9, 6), (8, 6), (7, 6)
and (6, 6), shake, and wait. Then choose Warm noon, wait, choose Gusty evening, and wait.

### Bugs

1. **Once the exhibit has been left running, a child's new design leaves almost no visible paint.**
   - Input: open the page at 1366 by 768, and leave it for 61 minutes, which makes 193,000 of each.
     Wait, make the first design (10, 1), shake, and wait.
   - Right: Pink's 814 landings show on the ground, as they do on a fresh page. SPEC.md has landings
     paint a carpet in each design's color so that they can be compared, and an exhibit that shakes
     itself is often left alone.
   - Seen: the ground looks as it did before the shake, and I could find no Pink carpet or flower.
     It gained about 150 pink pixels, where a fresh page's gains about 2,500. Pink's seam, caught
     seeds and 6,450 points are all there. The commonest color is meant to show the most, but here
     it's the designs that nobody made which hide the child's. I didn't find how soon this sets in.
2. **On a tablet on its side, the notebook scrolls sideways and cuts off Bring back.**
   - Input: on a touch screen of 1133 by 744, try the four gliders, and open the notebook.
   - Right: each row fits with its button, as it does on the narrower 1024 by 768.
   - Seen: it scrolls sideways by 35 pixels, and only 19 of each button's 42 show. It scrolls by 20
     at 1180 by 820, and by 15 at 1194 by 834. At 1133 the first four designs are enough to make it
     scroll, once they have their totals. It fits at 1280, and with a mouse.
3. **At 1024 by 768 the notebook can show only four rows.**
   - Input: on a touch screen of that size, try the four gliders. Put the best, (7, 6), on all four
     tabs, shake, and open the notebook.
   - Right: README.md says that it "shows five rows or more" there.
   - Seen: four whole rows. The first has its four colors on four lines, and the fifth is cut off.
     Five show at 1366 by 768.

### For the owner to decide

1. **A handful's landings can't always be counted.** Make the first design (9, 6), and drop a
   handful. In the soil, Violet's 10 landings make 9 marks and Teal's 8 make 7, since two seeds on
   one meter look just like one. On the deep carpet of bug 1, those marks were all that I could see
   of its landings. Staff asked to "count where they come down".
2. **Paint can go while a color has never been used.** In the game alone, release the first design
   with wings of 9, 8 and 7 in turn. Set its wing to 6, make the second design (12, 6), and put the
   first back to 7. The next shake would take Poppy's paint, though Orange is free and has none. The
   warning does name Poppy. Should a waiting design move to a color that comes free?
