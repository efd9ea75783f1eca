# Reviews

The ticket "Five faults" dealt with both reviews below. Their bugs are mended, apart from the covered
nameplate, which is allowed. README.md has the answers to their questions.

## 2027-01-09, of commit f2f282f

I read the rules, their claims and the page, and played it in Chromium with a software GPU, by mouse,
keys and touch, in windows from 320 by 568 to 1360 by 848. I rang the bell in a pause, at dawn, during
a drag, with Enter held on its button, and behind Help and the question about sailing, and took the GPU
away. After each of 750 random presses, clicks and drags on the page, the counts and a card's sources
added up, and each morning was charted once. Without the page, I ran 300 people for at least six
mornings in all 300 towns, with random bells, closings, moves, signs and turnover, and with nearly
every lane shut at once. Nothing panicked, and I found no wrong count or source.

### Bugs, worst first
All are in the first town. Points are in the window's pixels.

**1. A workplace that's put down just where it was picked up can move.**
- *Input:* At 1360 by 848, press P, K, Left 28 times and Up 30 times, which puts the cross on the
  Bakery at (400, 124). Press G, G and H. Or with the mouse, drag the Bakery from (400, 124) to
  (600, 300), and back to (400, 124) before letting go.
- *Right:* The Bakery stays, and Changes is empty. The viewer carried it nowhere, and README.md says
  that a drop that alters nothing isn't a change. Taking it back is the natural way out of a drag.
- *Seen:* It shifts by about 12 pixels and gets a door at another junction, and Changes has "Bakery
  moved on morning 1". This happens from 47% of the Bakery's yard, starting 6 pixels from its middle,
  and from 27% of the Observatory's and 7% of the Library's. Towns 2 to 4 have such yards too. It's a
  real move, with no undo: made after morning 10, it's the source of 1,612 rose crossings on morning
  11, and on morning 15 detours are 23% where they would have been 19%.

**2. On a small phone held sideways, a passenger's card hides the passenger and nearly all of the town.**
- *Input:* By touch at 667 by 375, tap Meet people, and then someone on the pier, at (139, 184).
- *Right:* The passenger stays in view, as the map does beside a lane's card in that window. README.md
  says that meeting someone shows their walk, their guide and their turnings, and "Use any window".
- *Seen:* The top panel and the card both span the window, from y = 8 to 267, and the hint and the
  toolbar take most of what's left. Zoomed in, the camera keeps the passenger in the middle, which is
  under the card, so none of those three can be seen. It's the same at 740 by 360 and 568 by 320.

**3. A passenger whom the bell sends home is said to have given up.**
- *Input:* On morning 5, pause as soon as the panel says "Finding the way". Meet someone on the pier,
  such as Soren Okoro, whose card says "Knows this turning, and strides on." Press B.
- *Right:* The card says that they've gone home, and not that they gave up. In README.md and on the
  panel, giving up is what someone does after searching for 37 to 50 seconds, and he had just landed.
- *Seen:* "Gave up, and has gone home." Only the words are wrong.

### For the owner to decide
- **Should a sign's reach cover the middle of a lane?** By touch at 844 by 390, with Read lanes in
  hand, tap the middle of lane 44, at (330, 222). No card opens, and the Foundry's sign is turned so
  that it lies. That's so for 7 of the 186 lanes in the opening view, and each has a sign at one end.
  At 390 by 844, zoomed right out, the middles of 24 can't be picked. Signs do work with any tool, but
  a finger gets no highlight first, and someone who is only reading has changed the town.
- **Should the bell cost the town people who haven't landed?** One press of B as morning 11 begins
  takes the regulars from 1,921 to 834 on morning 12, and there are 1,831 by morning 16. At 10× a
  night lasts one second, so a late second press does this. README.md and Help give the rule.
- **Should Escape put back what the mouse is dragging?** It only does so for the cross, so the drop
  still moves the workplace. Help lists Escape as "Put it back unmoved", and doesn't say for which.

## 2027-01-09, of commit d7eeaec

I looked where the review above didn't: at what a press lands on, at close zoom, upright phones and
tablets, and at long runs. I played the built page in Chromium with a software GPU, by mouse, keys and
touch, also at twice the pixel density and with larger fonts. I clicked twice, held keys, turned a
phone with a card open, and used keys behind Help and on the slider. The page's CPU time stayed level
for 150 mornings, and its heap stayed near 14 MB. Sailing 30 times didn't swell it either.

Without the page, I ran 300 people for eight mornings in all 300 towns, and every workplace was found.
With 3,000 people I moved the Glasshouse across the first town, with 0%, 15% and 100% new faces. For 16
mornings, each regular's turnings led all the way to the door that they expected. Nothing panicked, and
I found no fault in how people walk or learn. The three bugs above haven't been mended yet.

### Bugs, worst first
All are in the first town, paused as the page opens. Points are in the window's pixels.

**1. A tap on the hint closes a lane that's hidden behind it.**
- *Input:* By touch at 844 by 390, tap the hint ("Click a lane to close it…") at (360, 302).
- *Right:* Nothing changes, as with a tap on any other panel. The hint is opaque, so the viewer can't
  have meant a lane, and it lies just above the toolbar, where a finger that misses a button lands.
- *Seen:* The south-west bridge is closed. Its barriers are behind the hint too, so the window looks
  just as it did, and only Changes tells of it. Of 24 taps spread along the hint, 15 changed the town.
  A mouse does it too, as at 1024 by 768 after one press of +.

**2. Close up, a click on a passenger who is well clear of a sign turns the sign.**
- *Input:* At 1360 by 848, press M. Scroll all the way in on the Foundry's sign at (453, 476). Click
  the passenger in the green hat who stands alone at (317, 531), about 60 pixels from the sign's edge.
- *Right:* Their card opens, and the town is unchanged. The tool says "Click anyone in the crowd", and
  README.md says to click one. Zooming in is how a viewer would pick out someone who's reading a sign.
- *Seen:* No card opens, and Changes has "Sign to the Foundry turned", so the sign now lies. It's the
  same for the passenger at (604, 415). The sign is drawn about 70 pixels thick, but takes every click
  within about 160 of its middle, which is the lane's whole width. No zoom lets those people be met.

**3. On an upright phone too, a passenger's card hides the passenger.** This widens bug 2 above.
- *Input:* By touch at 375 by 667, tap Meet people, and then Finn Brill on the pier, at (80, 327).
  Zoom in, and let the town go on.
- *Right:* He stays in view, in the 170 pixels of map between the top panel and the card. README.md
  says that meeting someone shows their walk and their guide, and that the town slides up from under
  a lane's card in such a window.
- *Seen:* The card covers y = 319 to 498, and the camera holds him at 333, so he and his guide are
  under it as he walks. The card also covers the middle at 390 by 664, 360 by 640 and 320 by 568.

**4. At 1024 by 768, the top panel cuts off the Bakery's nameplate.**
- *Input:* Open the page at that size, with a mouse or a touch screen.
- *Right:* The nameplate is whole, as it is at 844 by 390, where it slides out from under the panel.
  The ticket on reading the pavement asked for a cut-off nameplate to be mended, and README.md says
  that they're tested to be whole.
- *Seen:* It reads "akery 7/607". It starts at x = 246, and the panel ends at 267.

### For the owner to decide
- **Should a second click on a sign turn it again?** At 1360 by 848, click the middle of the
  Glasshouse's sign, at (521, 494), twice. The first click swings it from under the pointer, and the
  second closes the alley that it pointed down. X twice does the same. That's so for 6 of the first
  town's 10 signs, and for 1,970 of the 3,000 in all towns. The hint does change between the clicks.
- **Should a nameplate take a tap?** At 844 by 390, a tap on the middle of any of the five closes the
  alley under it, as at (516, 61). Unlike the hint, a nameplate is slightly see-through.
- **Should a phone held sideways open on the ferry?** At 844 by 390, the panels cover the ferry and
  the pier, and the map can't be dragged out from under them without zooming in first.
- **Should a move that's undone the same night be a source?** After morning 10, move the Glasshouse to
  (400, 850) on the map, and then back. Its arrivals on each of the next 16 mornings are just what they
  would have been. Yet "Glasshouse moved" is the source of 2,487 rose crossings on morning 11, and of
  1,595 on morning 26. That follows the rule in README.md, but blames the viewer for older detours.
- **Should P count once when it's held down,** as B, X and G do? It pauses and goes on at each repeat.
