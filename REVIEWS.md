# Reviews

## 2027-01-08, at d7ee186: no bug found

### What was tried
All of it is in the built page, in Chromium, unless it says otherwise.
- Canyons 2 to 999, with true notes and the true order. Every wall asks its question at the autopilot's stop, and the trail's end strikes just the ore that was forecast. The canyons that were slowest to open take 3 to 6 s on an idle machine.
- All 999, in a native test. No ore shows anywhere on the drill map, and the autopilot never goes underground on its way from the start to a wall. No dry spot was found within 10 m of the trail's end, where a hole would block the right one.
- All 8,987 walls were ranked natively by how little of their evidence is on bare rock, and twelve of the worst were looked at. None shows the wrong order.
- The ticket's cases 5 and 6, the map's corner, changing a note, a double click, a reload or a trip to another canyon while drilling, odd canyon numbers, keys in the dialog, and touch.
- Two tabs in different canyons, full storage, and a save that's damaged and then put back.
- 2,100 random steps on three sizes of screen, from wrong notes and orders. Nothing panicked, lost a note or scrolled sideways, and each of 86 cores was as long as the rig had promised.

### For the owner to decide
1. **A tab left open from before the 150 m release shortens new holes.** Keep that build (7537275) open in canyon 1. In a new tab, drill the ticket's case 5, which says "45 of 150 m match". Answer one wall in the old tab. The hole now says "25 of 25 m match", with no warning, and stays so after a reload. That's the hidden mistake that the ticket set out to end.
2. **A stub from an older save still hides that mistake.** Case 5's old hole says "25 of 25 m match", while the rig over it says "The hole would go 150 m deep" and won't drill. Nothing says why the two differ. README.md gives this as a choice, but the owner hasn't ruled on it.
3. **A few walls show only a sliver of the older feature.** In canyon 452, wall 3, at 390 by 800, the Black Dike can hardly be seen to meet the pipe. Its own dot hides most of the sliver at the scree, and the pipe's tag covers the other contact. Canyon 730, wall 6, and canyon 560, wall 8, are nearly as thin. Tags over a wall are an accepted limit, but here they leave her close to guessing.
4. **A save that can't be read sets aside the work in every canyon, without a word.** It took a hand edit to cause: one visit's number set to 1000, or the text cut short. The old text is kept under `canyon-walls.unread`, which the page never offers. README.md's limit covers only one canyon's save.
5. **On a touch screen 390 wide, the last tab is cut to "The true stor".**

Lucky strikes (canyon 8), a wrong order that matches every meter (canyon 1) and a save that doesn't fit its canyon all do as README.md's limits say. Without blue cones, the Sulfur Fault can still be followed through the Pale Beds at canyon 2, wall 5.
