# Reviews

## 2027-01-08, at d7ee186: no bug found

### What was tried
All of it is in the built page, in Chromium, unless it says otherwise.
- Canyons 2 to 999, with true notes and the true order. Every wall asks its question at the autopilot's stop, and the trail's end strikes just the ore that was forecast. The canyons that were slowest to open take 3 to 6 s on an idle machine.
- All 999, in a native test. No ore shows anywhere on the drill map, and the autopilot never goes underground on its way from the start to a wall. No dry spot was found within 10 m of the trail's end, where a hole would block the right one.
- All 8,987 walls were ranked natively by how little of their evidence is on bare rock, and twelve of the worst were looked at. None shows the wrong order.
- The ticket's cases 5 and 6, the map's corner, changing a note, a double click, a reload or a trip to another canyon while drilling, odd canyon numbers, keys in the dialog, and touch.
- Two tabs in different canyons, full storage, and a save that's damaged and then put back.
- 2,100 random steps on three sizes of screen, from wrong notes and orders. Nothing panicked, lost a note or scrolled sideways, and each of 86 cores was as long as the rig had promised.

### For the owner to decide
1. **A tab left open from before the 150 m release shortens new holes.** Keep that build (7537275) open in canyon 1. In a new tab, drill the ticket's case 5, which says "45 of 150 m match". Answer one wall in the old tab. The hole now says "25 of 25 m match", with no warning, and stays so after a reload. That's the hidden mistake that the ticket set out to end.
2. **A stub from an older save still hides that mistake.** Case 5's old hole says "25 of 25 m match", while the rig over it says "The hole would go 150 m deep" and won't drill. Nothing says why the two differ. README.md gives this as a choice, but the owner hasn't ruled on it.
3. **A few walls show only a sliver of the older feature.** In canyon 452, wall 3, at 390 by 800, the Black Dike can hardly be seen to meet the pipe. Its own dot hides most of the sliver at the scree, and the pipe's tag covers the other contact. Canyon 730, wall 6, and canyon 560, wall 8, are nearly as thin. Tags over a wall are an accepted limit, but here they leave her close to guessing.
4. **A save that can't be read sets aside the work in every canyon, without a word.** It took a hand edit to cause: one visit's number set to 1000, or the text cut short. The old text is kept under `canyon-walls.unread`, which the page never offers. README.md's limit covers only one canyon's save.
5. **On a touch screen 390 wide, the last tab is cut to "The true stor".**

Lucky strikes (canyon 8), a wrong order that matches every meter (canyon 1) and a save that doesn't fit its canyon all do as README.md's limits say. Without blue cones, the Sulfur Fault can still be followed through the Pale Beds at canyon 2, wall 5.

## 2027-01-08, at 94a8c42: no bug found

This looks where the review above didn't. Its five points still stand, since no code has changed.

### What was tried
All of it is in the built page, in Chromium, unless it says otherwise.
- 40 whole games (canyons 3, 28, … 978), with misread walls, unread walls and wrong orders, against a separate model of the rock and the rules in JavaScript. It took each canyon's events, walls and ground from the program. Over 109 holes, every trail, depth, forecast, log, match count, mark, hint and reckoning agreed.
- All 999, natively: the autopilot from every wall to every other, the rock that's painted at each label's dot, and ore within 60 m of the crown's earlier stops. The autopilot stays clear of the ground. For the rest, see points 1 and 3.
- The true story's block in the canyons whose trails turn the most and the least (916, 491 and 303). The crown is in view as it erupts, after its last move and at the end.
- Changing canyon while offline, with files missing, and behind a login page. Loading slowly, without the Wasm, and under a subfolder. With storage blocked, it warns and plays on.
- Holding an event, by mouse and by keyboard, while another tab reorders or erases the list. Coming Back to the page after another tab has drilled. A double click on "Start this one over".
- A save with 999 visits and three holes in each: an answer takes about 0.1 s. Memory levels off over 360 changes of screen and 60 of canyon.
- A whole game by keyboard, flying by hand to the floor and the ceiling, a pinch from a single point, and turning the phone in flight. Screens of 320 by 568, 667 by 320, 844 by 340 and 950 by 900, and forced colors.

### For the owner to decide
1. **In 23 canyons, ore lies beside the crown's first stop, and the true story doesn't say so.** In canyon 561, read every wall rightly, but put the Sulfur Fault just before the pipe. The trail's end is dry, as README.md says. Press the up arrow and drill again: "Diamonds!", with 27 m of ore. The story then says that the Sulfur Fault moved the crown, though she found it as if that fault hadn't. The accepted lucky strikes are only described for the red herring. Canyons 302, 989 and 654 have as much.
2. **One tap of a key can take a question away, while the wall looks the same.** In canyon 2, at wall 4, tap D or Q. The question and both labels go, and the large button says "Take me to wall 1". The small pin brings them back. README.md gives this as a choice, but canyon 2 is one of "the gentlest". Natively, a move of 10 m can do it at 38 of the 1,346 walls in canyons 1 to 150.
3. **About 30 labels' dots sit right on a contact, and can seem to mark the next rock.** In canyon 191, wall 4, at 1280 by 800, the Pale Beds' dot is at a tip too thin to see, and its tag lies on the Red Beds. Pointing at that dot says "Red Beds", as it does in canyon 623, wall 5, and canyon 865, wall 1. The twelve doubtful walls that were looked at can all still be read.
4. **A connection that stalls holds up a change of canyon.** Load the page, have the server accept requests but never answer, and go to canyon 3. After 70 s it still says "Laying down strata…", with the canyon button disabled. When the request fails outright, the canyon opens in under a second.
5. **Two small gaps in access.** After a dry first or second hole by keyboard, the focus is lost, and "Drill here" is then 8 or 9 presses of Tab away, where it had been 2. With forced colors, nearly all the rocks' swatches vanish, as do the section's poles for "Vent" and "Rig".
