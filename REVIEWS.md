# Reviews

## 2027-01-09, of commit f2f282f

I read the rules, their claims and the page, and played it in Chromium with a software GPU, by mouse,
keys and touch, in windows from 320 by 568 to 1360 by 848. I rang the bell in a pause, at dawn, during
a drag, with Enter held on its button, and behind Help and the question about sailing, and took the GPU
away. After each of 750 random presses, clicks and drags on the page, the counts and a card's sources
added up, and each morning was charted once. Without the page, I ran 300 people for at least six
mornings in all 300 towns, with random bells, closings, moves, signs and turnover, and with nearly
every lane shut at once. Nothing panicked, and I found no wrong count or source.

### Bugs, worst first
All are in the first town. Points are in the window's pixels.

**1. A workplace that's put down just where it was picked up can move.**
- *Input:* At 1360 by 848, press P, K, Left 28 times and Up 30 times, which puts the cross on the
  Bakery at (400, 124). Press G, G and H. Or with the mouse, drag the Bakery from (400, 124) to
  (600, 300), and back to (400, 124) before letting go.
- *Right:* The Bakery stays, and Changes is empty. The viewer carried it nowhere, and README.md says
  that a drop that alters nothing isn't a change. Taking it back is the natural way out of a drag.
- *Seen:* It shifts by about 12 pixels and gets a door at another junction, and Changes has "Bakery
  moved on morning 1". This happens from 47% of the Bakery's yard, starting 6 pixels from its middle,
  and from 27% of the Observatory's and 7% of the Library's. Towns 2 to 4 have such yards too. It's a
  real move, with no undo: made after morning 10, it's the source of 1,612 rose crossings on morning
  11, and on morning 15 detours are 23% where they would have been 19%.

**2. On a small phone held sideways, a passenger's card hides the passenger and nearly all of the town.**
- *Input:* By touch at 667 by 375, tap Meet people, and then someone on the pier, at (139, 184).
- *Right:* The passenger stays in view, as the map does beside a lane's card in that window. README.md
  says that meeting someone shows their walk, their guide and their turnings, and "Use any window".
- *Seen:* The top panel and the card both span the window, from y = 8 to 267, and the hint and the
  toolbar take most of what's left. Zoomed in, the camera keeps the passenger in the middle, which is
  under the card, so none of those three can be seen. It's the same at 740 by 360 and 568 by 320.

**3. A passenger whom the bell sends home is said to have given up.**
- *Input:* On morning 5, pause as soon as the panel says "Finding the way". Meet someone on the pier,
  such as Soren Okoro, whose card says "Knows this turning, and strides on." Press B.
- *Right:* The card says that they've gone home, and not that they gave up. In README.md and on the
  panel, giving up is what someone does after searching for 37 to 50 seconds, and he had just landed.
- *Seen:* "Gave up, and has gone home." Only the words are wrong.

### For the owner to decide
- **Should a sign's reach cover the middle of a lane?** By touch at 844 by 390, with Read lanes in
  hand, tap the middle of lane 44, at (330, 222). No card opens, and the Foundry's sign is turned so
  that it lies. That's so for 7 of the 186 lanes in the opening view, and each has a sign at one end.
  At 390 by 844, zoomed right out, the middles of 24 can't be picked. Signs do work with any tool, but
  a finger gets no highlight first, and someone who is only reading has changed the town.
- **Should the bell cost the town people who haven't landed?** One press of B as morning 11 begins
  takes the regulars from 1,921 to 834 on morning 12, and there are 1,831 by morning 16. At 10× a
  night lasts one second, so a late second press does this. README.md and Help give the rule.
- **Should Escape put back what the mouse is dragging?** It only does so for the cross, so the drop
  still moves the workplace. Help lists Escape as "Put it back unmoved", and doesn't say for which.
