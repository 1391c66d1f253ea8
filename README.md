# Reading the Canyon Walls

A geology puzzle that you fly through. Long ago a volcanic pipe brought up diamonds, and then faults sliced off its rich crown and carried it away. The canyon walls show what happened when, and so where to drill.

1. **Read the walls.** Pick a numbered wall and the autopilot flies there. Say which of its two features came first: whatever cuts is younger than what it cuts. "Hide labels" takes their tags, lines and dots off the view, until you show them again or are asked about another wall. To fly yourself, use the arrow keys, A and D to slide, and Q and E to sink and rise, or the buttons on the screen. Drag to look around, and point at any rock for its name. N turns on a sight that names the rock straight ahead.
2. **Order the events** until the list agrees with your notes. Each wall's photograph has both of its features labeled. Once your order has every event, the page says how many meters of each finished core it matches, and keeps up as you drag.
3. **Drill.** The map traces the crown from the vent, where the pipe erupted, by *your* order, right or wrong. Place the rig by a click or the arrow keys, and the page says how deep the hole would go: 150 m, or to 20 m below the river if that's deeper. Once your order has every event, you also get a free *forecast* of the core there, and a *section* of the land through the vent and the rig. You have three holes. Each brings up a striped core, which is compared with the forecast that stood when it was drilled.
4. **Watch the true story** play out on a cutaway block, from the first bed of sand to the carving of the canyons. It says which faults moved the crown, in order, and names any that didn't because it's older than the pipe. It lists each wall as right, misread or unread, and shows how the rock tells the truth at each that you misread.

There are 999 canyons, each invented from its number. From the second on, one fault is a red herring. Your work is kept in the browser.

It's written in Stet, whose pages are experimental, and has been tried only in Chromium. The scenery is painted pixel by pixel on 2D canvases.

    stet run --watch                  # serves it on port 8080
    stet prove --thorough
    stet test --thorough --scripts    # needs Node 22.15 or later, and Chromium
    slow/every-canyon.sh              # checks all 999 canyons, in a few minutes

## Limits

The owner has decided to keep these.
- All 999 canyons stay as they are, with their lucky strikes. In 522 of them, some order that has the red herring follow the pipe still ends over ore.
- A saved entry that can be read but doesn't fit its canyon is ignored without a word, notes and holes together, and the next save in that canyon writes over it.
- The height gauge and the flight buttons may lie over part of a wall, and so may the labels until you hide them.
- A match isn't proof. A wrong order can match every meter of a core, as in canyon 1 with the pipe before the sill.
- A hole from before the 150 m rule keeps its depth, and a tab that's still running an earlier version may shorten a newer hole.
- A fault may leave a piece of the crown behind, as in canyon 561. Finding it is a lucky strike, and the true story doesn't mention the piece.
- A label's dot may sit right on a contact.
- The keyboard's focus leaves "Drill here" after a hole, and forced colors hide the swatches and the section's poles.

## The rules that it keeps

- "Proved" holds for every input, but doesn't rule out a panic or a call that never ends.
- "Checked" is tested as each canyon is made, and it's proved that no canyon gets into the game without passing.
- "For all 999" is tested by slow/every-canyon.sh. The ordinary tests run 13 of those canyons, so run it after any change to rock/, land/, survey/, invent/ or the camera.

All of the rules share two gaps, which are only tested:
- **The page itself.** That's passing your answers, your order and the rig's place to the proved code, and all that's then written or painted. It's also flying, saving, reloading, and taking up another tab's work.
- **The geology that the proofs and checks take on trust.** That's the shape of each event and of the ground, the crown's trail, lines of sight, and the name that each meter of rock gets, ore included.

**Every cliff and drill core is colored from the same ordered list of events.** No rock is stored. `rock_at` works out the rock at a point from the list, and `stone_color` colors it. Light, haze, soil on the plateau, and sand and water on the canyon floor are painted over that.
- Proved: the rock at any point is what the events would leave there, taken in order. A core starts at the ground, and each meter of it is the rock at that depth.
- Only tested: the colors, and a core's log.

**A hole goes 150 m down, or to 20 m below the river if that's deeper.** A hole that was drilled before the 150 m rule stays as it was, and ends 20 m below the river.
- Proved: the depth that's worked out for the rig is the length of the forecast there, and of the core that you then get. It's never under 150 m.
- Proved, for ground that's 0 to 450 m high: every hole reaches 20 m below the river, to about a meter. Only a new hole goes further, and only to make up 150 m.
- Only tested: that the ground stays in that range.

**A feature never cuts anything younger than itself.**
- Proved: older events have no effect on where a younger feature's rock lies. Replace them with any others, and it's just where it was.

**You're asked to order two events only when some exposed wall shows their relationship.** `read_wall` judges that by what can be seen. The younger feature has to run unbroken across the view, while the older one stops against it. For a fold, a layer has to rise by 40 m, or lie flat across beds that do. The touch or the bend has to be on the wall's own bare rock, though it may be only a sliver. The rest may be under the scree, or on a cliff beyond the wall's end.
- Checked: `read_wall` accepts each wall from where the autopilot stops, and the wall's answer is the true one. Each event shares a wall with the next.
- Checked: each label is on its own feature, or for a fold on the Red Beds. It's between the scree and the rim, and within 200 m of the wall's center.
- Checked whenever the view changes, and it's proved that no wall is picked for a question otherwise: `read_wall` accepts it from where you are, and both labels' dots are on your screen and in sight.
- Proved: only the true order of all the events agrees with every wall's right answer.
- Only tested: that `read_wall` judges rightly, and that all of the piece of wall that it judges is on your screen. For all 999, a second, slower look finds the same touch or bend, and the autopilot leads to every question on four shapes of screen.
- Only tested, on five sizes of screen: neither the question's card nor the small map covers that piece. The two name tags keep off each other. They keep off their dots and the wall's center too, unless those are at the picture's top or bottom.
- Only tested, on three sizes of screen: "Hide labels" is on the card, and leaves no tag, line or dot over the view.

**Away from a question, the large button offers an unread wall.** That's the nearest whose autopilot stop is within 120 m of you, height included, or else the first.
- Proved: the wall is chosen so, and there's one for as long as any is unread. Measuring the distance is only tested.

**Any two kinds of rock look different,** to red-green color-blind players too. This is only tested, on each rock's average color in deep shade, half light, full sun and a core, without haze. Color blindness is simulated at full strength (Machado, 2009).
- Any two differ plainly to ordinary vision, and without red or green cones. One bed of a stack may be closer than that. Without blue cones, only the Pale Beds and the Sulfur Fault look alike.
- To ordinary vision, no two are closer than site/src/paint/ordinary_gaps.txt records.
- Each rock and its swatch are the color that its name says, in any of those lights. In a core, the rock that's most like a swatch is its own, without red or green cones too.

**The notebook holds just what you wrote.**
- Proved: an answer writes one note, with that wall's two features in the order that you chose, and keeps every other wall's note. Your order gains just those events, and keeps the rest as they were.
- Proved: a move shifts one event, and changes no note. A note counts as a clash just when your order goes against it.
- Only tested: that no event is listed twice, and that no wall has two notes.

**The hunt is fair.** You have three holes, at least 10 m apart, and a strike ends the hunt.
- Checked: at least two faults have moved the crown. A hole at the end of its trail finds at least 30 m of ore, and one at the vent finds none. Its ore is buried, going by points 12 m apart.
- Proved: there are never more than three holes, and none after a strike. Each is drilled where it was asked for, leaves the earlier ones alone, and strikes just when its core has ore.
- Only tested: that you do get all three holes, that they're 10 m apart, and how many meters of ore a core is said to have.
- Only tested, for all 999: each number does give a canyon, and no ore shows at the surface around the crown. Put any one fault just on the wrong side of the pipe, and the trail ends in a dry hole. The true story says rightly which faults moved the crown, and which is older than the pipe.

**A forecast or a section depends on your order, and never on the true one.** It's the rock that the canyon's events, each with its own shape and slip, would leave in your order.
- Proved: there's a forecast just when your order has every event. With the true order, it's the core, meter for meter.
- Proved: any two canyons with the same ground and the same events give you the same forecast, whatever their true orders.
- Only tested: that a wrong order is followed event for event, and all of the section. Down the rig's hole, the section is the forecast.

**A hole keeps its depth and the forecast that stood when it was drilled,** until you start the canyon over. One that was drilled with events missing, or before there were forecasts, has none. A tab that's still running an earlier version can break this rule: when it saves, holes in any canyon may lose their extra depth or their forecast.
- Proved: a hole records what's needed to give just the forecast that stood at the rig, and later holes leave it alone.
- Proved: a forecast and its core are compared meter by meter, down to that hole's own depth. The meters that have the same name in both are counted as matches, just the others are marked, and the first difference is the shallowest.
- Only tested: that marks which touch are joined.

**Damage to one canyon's saved entry never costs another canyon's notes or holes.** A bad record of which canyon you were in opens canyon 1. A save that's cut short starts afresh, unless its text could also come of damage to the last entry alone. Whenever work couldn't be read, the page says so until you dismiss that, through reloads and in every tab. The next save drops that work, and copies the damaged text to the key `canyon-walls.unread`.
- Proved: a save that can be read whole is taken just as it is, and saving in one canyon leaves every other canyon's entry alone.
- Proved: if any entry has a canyon's number, and work that fits it, then such an entry is taken up.
- Only tested: finding the whole entries in a damaged save, with junk in place of any part of one, when you're told, and whether an entry's work fits.
- There's one exception. If damage gives an entry another canyon's number, and its work happens to fit there too, nothing tells which entry is yours, and the first is taken.

**Only a hint tells you whether a note is right before the hunt is over.** Then the true story marks each wall, by your notes as they now stand.
- Proved: a wall is called unread just when you have no note on it. It's called right only if your note has the true older feature, and misread only if it doesn't.
- Proved: a question's tip, the order of its two choices, and the side that each name takes on a photograph don't depend on which feature is the older.
- Only tested: that the marks show only once the hunt is over, and the sentence on how the rock shows a misread wall's answer. For all 999, both labels' dots are on each photograph.

**Every hint is true of your notes and your order when the hole was drilled.** A saved hole keeps the hint that it got, even from an earlier version. What's proved is how a hint is chosen.
- Proved: your trail is called sound just when a hole at its end would strike, and the faults that move the crown on it are exactly those that truly did, in any order.
- Proved: otherwise the hint points to a wall that you misread, if there is one. If not, it blames unread walls when you have fewer notes than there are walls, and your order when you don't.
- Only tested: that a dry hole gets the hint that was chosen, and that an order which is blamed does go against a note. Hints are tried in three canyons, with any one wall unread, any one misread and any two events swapped.

**A number always gives the same canyon,** since a save holds the number and not the rock.
- Only tested, for all 999: each canyon matches its checksum in site/src/invent/fingerprints.txt. That covers the order of events, each wall's place and question, where the autopilot stops, and 16 cores down to 20 m below the river.

**A stalled connection delays a canyon by at most 5 s.** A canyon is invented in a worker, whose script has to be downloaded. If no worker is ready within 3 s, the page invents it by itself, as it does with no connection, and stops the worker.
- Only tested, by test/stalled-connection.mjs: each download is stalled at its start and halfway, and its late end changes nothing on the page.

**All four tabs show whole on any screen that's at least 320 wide.** On a narrow one their names get smaller, and wrap if they have to.
- Only tested, at every 40 px up to 1000 wide, upright and sideways, with and without touch.

## Choices that the brief left open

- Answers aren't marked as you give them. The drill is the test, and a dry hole earns one hint, unless it's your last.
- The pipe's barren stem shows on a wall, since its age couldn't be read otherwise. Its crown is always buried.
- You're told where the vent is, and how far each fault slipped. The puzzle is which faults moved the crown.
- A section has one scale across and down, so a long one is drawn smaller. A dashed line on the map shows where it runs.
- "Your theory" always follows your present order, and the rig's present depth, even over an old hole. That hole's own forecast is beside its core, in the notebook.
- A photograph's two names are side by side, since one above the other would suggest an order.
- The map's captions lie on top, so one may hide part of a rig or a hole that's just beside its marker.
- Drilling is allowed at any time, and a canyon can be started over.
- Some walls can be read from few places but the autopilot's. Elsewhere you see the wall's pin, which flies you there.
- Walls are numbered from west to east, but for a fold's wall that had to be moved to where the fold shows.

## The code

In site/src/, these folders have no vars or views:

| | |
|-|-|
| rock/ | Events, the rock that they leave, cores and the replay |
| land/ | Rivers, and the canyons carved along them |
| survey/ | What a wall shows, where the crown went, where a section runs, and the `Canyon` type |
| invent/ | Proposes canyons until one passes the checks |
| game/ | Notes, questions, photographs, holes, forecasts, comparisons, the reckoning and the saved journal |
| flight/ | The camera, the craft and the autopilot |
| paint/ | The pictures. Most of them, and the inventor, run as Wasm |

The page's state is in expedition.stet, pilot.stet, rig.stet and screens.stet, and its markup is in views/.

It uses Stet's look, icons, tabs, dialog, tooltips, extra/sortable and extra/gestures. It leaves these:
- widgets/shortcuts runs a command at a press, and flying needs keys that are held.
- extra/data_table sorts and filters, and a core's log is a short list that makes sense only by depth.
- extra/diff_view lines up text, and a forecast and its core have to line up by depth.
- extra/zoomable takes the arrow keys, which move the rig, and the whole map fits anyway.
- extra/panes would add a divider, and the notebook has no use for more room.
- widgets/toasts lie over the page. The news from a hole has to stay beside its core, and that of lost work mustn't hide a wall or a question.
