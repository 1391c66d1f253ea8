# Reading the Canyon Walls

A geology puzzle that you fly through. Long ago a volcanic pipe brought up diamonds, and then faults sliced off its rich crown and carried it away. The canyon walls show what happened when, and so where to drill.

1. **Read the walls.** Pick a numbered wall and the autopilot flies there. Say which of its two features came first: whatever cuts is younger than what it cuts. To fly yourself, use the arrow keys, A and D to slide, and Q and E to sink and rise, or the buttons on the screen. Drag to look around, and point at any rock for its name. N turns on a sight that names the rock straight ahead.
2. **Order the events** until the list agrees with your notes. Each wall's photograph has both of its features labeled. Once your order has every event, the page says how many meters of each finished core it matches, and keeps up as you drag.
3. **Drill.** The map traces the crown from the vent, where the pipe erupted, by *your* order, right or wrong. Place the rig by a click or the arrow keys, and the page says how deep the hole would go: 150 m, or to 20 m below the river if that's deeper. Once your order has every event, you also get a free *forecast* of the core there, and a *section* of the land through the vent and the rig. You have three holes. Each brings up a striped core, which is compared with the forecast that stood when it was drilled.
4. **Watch the true story** play out on a cutaway block, from the first bed of sand to the carving of the canyons. It says which faults moved the crown, in order, and names any that didn't because it's older than the pipe. It lists each wall as right, misread or unread, and shows how the rock tells the truth at each that you misread.

There are 999 canyons, each invented from its number. From the second on, one fault is a red herring. Your work is kept in the browser.

It's written in Stet, whose pages are experimental, and has been tried only in Chromium. The scenery is painted pixel by pixel on 2D canvases.

    stet run --watch                  # serves it on port 8080
    stet prove --thorough
    stet test --thorough --scripts    # needs Node 22.15 or later, and Chromium
    slow/every-canyon.sh              # checks all 999 canyons, in a few minutes

## Limits

The owner has decided to keep these.
- All 999 canyons stay as they are, with their lucky strikes. In 522 of them, some order that has the red herring follow the pipe still ends over ore.
- A save that doesn't fit its canyon is ignored, notes and holes together, and the next save in that canyon writes over it.
- The labels' tags, the height gauge and the flight buttons may lie over part of a wall.
- A match isn't proof. A wrong order can match every meter of a core, as in canyon 1 with the pipe before the sill.

## The rules that it keeps

A proof covers the calls that return, and doesn't rule out a panic. "Checked" means that `Canyon.checked` tests it at run time, as each canyon is made, and it's proved that a `Canyon` can't exist otherwise. "For all 999" means by slow/every-canyon.sh, of which the ordinary tests run 13 canyons. Run it after any change to rock/, land/, survey/, invent/ or the camera.

**Every cliff and drill core is colored from the same ordered list of events.** No rock is stored. `rock_at` works out the rock at a point from the list, and `stone_color` colors it. Light, haze, soil on the plateau, and sand and water on the canyon floor are painted over that.
- Proved: `rock_at` gives what the events would leave, taken in order. A core starts at the ground, and each meter of it is `rock_at` at that depth.
- Only tested: the shape of each kind of event, a core's log, and the pixels of cliffs, cores, maps and the replay.

**A hole goes 150 m down, or to 20 m below the river if that's deeper.** The depth that the page promises at the rig is the length of the forecast there, and of the core that you then get. A hole that was drilled before the rig had a least depth stays as it was, and ends 20 m below the river.
- Proved: a new hole's core is at least 150 m long. From ground that's 0 to 450 m high, it reaches 20 m below the river, to about a meter, and goes further only to make up 150 m. An older hole's core goes no further.
- Proved: `hole_depth` at the rig is the length of the forecast there, and of the core of the hole that's then drilled.
- Only tested: that the ground stays in that range, that the page shows that depth, that the section and the rack show the whole hole, and that a hole's depth survives a reload, from an older save too.

**A feature never cuts anything younger than itself.**
- Proved: swap the events before any one for any others at all, and the rock of that event and of every later one is still just where it was.

**The player is asked to order two events only when some exposed wall shows their relationship.** `read_wall` looks along lines of sight, and judges only by what they meet. It wants the younger feature to run unbroken across the view while the older one stops against it. For a fold, it wants a layer that's plainly bent, or one that lies flat across bent beds. The place where two features touch, or 40 m of one layer's rise, has to be on the wall's own bare rock. The rest of what it sees may be under the scree, or on a cliff beyond the wall's end.
- Checked: from each wall's hovering place, `read_wall` gives just the question and labels that the canyon holds, and that's the true order. Each label is on its own feature, or for a fold on the Red Beds, between the scree and the rim and within 200 m of the wall's center. Each event shares a wall with the next.
- Checked whenever the view changes, and it's proved that no wall is picked for a question otherwise: `read_wall` accepts it from where you are, and both labels' points are on your screen and in sight.
- Proved: an order of all the events that agrees with every wall is the true one, so nobody has to guess.
- Only tested, for all 999: a second, slower look from each hovering place finds that touch or bend too, on bare rock.
- Only tested: the rest of how `read_wall` judges walls, that lines of sight and the camera's projection are right, that all of the piece that's judged is on the screen, and that the page asks nothing else. That the autopilot always leads to a question is tested on four shapes of screen, for all 999.
- Only tested, on five sizes of screen: neither the question's card nor the small map covers the piece that's judged. The card is outside the picture, and the map hides when it's in the way. The height gauge and the see-through flight buttons can still lie over a corner of that piece. The labels' two tags can lie over it too, but are tested to keep off each other, and off their dots and the wall's center unless those are at the picture's top or bottom.

**Any two kinds of rock look different,** to red-green color-blind players too. This is only tested, on each rock's average color in deep shade, half light, full sun and a core, without haze. Color blindness is simulated at full strength (Machado, 2009).
- Any two differ plainly to ordinary vision, and without red or green cones. One bed of a stack may be closer than that. Without blue cones, only the Pale Beds and the Sulfur Fault look alike.
- To ordinary vision, no two are closer than site/src/paint/ordinary_gaps.txt records.
- Each rock and its swatch are the color that its name says, in any of those lights. In a core, the rock that's most like a swatch is its own, without red or green cones too.

**The notebook holds just what you wrote.**
- Proved: an answer writes one note, of that wall's two features in the order that you chose, and keeps every other wall's note. Your order gains just those events, and keeps the rest as they were. A move shifts one event, and changes no note. The clashes that are counted are just those of your own notes that your order goes against.
- Proved: a question's tip, and the order of its two choices, are the same whichever feature is the older.
- Only tested: that no event is listed twice, and how the page shows all this.

**The hunt is fair.**
- Checked: at least two faults have moved the crown. A hole at the end of its trail finds at least 30 m of ore, and one at the vent finds none. Its ore is buried, going by points 12 m apart.
- Proved: there are at most three holes and none after a strike. Each is drilled where it was asked for, leaves the earlier ones alone, and strikes just when its core has ore.
- Only tested: the crown's trail, and which rock counts as ore.
- Only tested, for all 999: each number does give a canyon, and no ore shows at the surface around the crown. Put any one fault, the red herring too, just on the wrong side of the pipe, and the trail ends in a dry hole. The true story has every fault that's younger than the pipe move the crown, and names every other as older.

**A forecast or a section depends on your order, and never on the true one.** It's the rock that the canyon's events, each with its own shape and slip, would leave in your order. With the true order, the forecast is the core, meter for meter. There's none while an event is missing.
- Proved: there's a forecast just when your order has every event, and it's as long as the core. Had the same events truly come in any other order, it would be just the same. With the true order, it's the core.
- Only tested: that a wrong order is followed event for event, the forecast's log and stripes, and that the page passes it your order and the rig's place.
- Only tested: all of the section. It's painted from the forecast's list of events, and down the rig's hole it's the forecast, meter for meter.

**A hole keeps the forecast that stood when it was drilled,** until you start the canyon over. One that was drilled with events missing, or by an earlier version, has none. A meter matches when both logs give it the same name.
- Proved: a hole records your order and the rig's least depth as they stood, which give just the forecast at the rig, and later holes leave it alone. A comparison pairs each meter of an order's forecast with that meter of the core, down to that hole's own depth. The count is of just the meters that are named alike, just the others are marked, and the first difference is the shallowest.
- Only tested: that the page compares a hole by its own order, and by your present one in "Order the events"; that this survives a reload; and that touching marks are joined.

**No wall is marked right or misread until the hunt is over,** but for the one that a hint may point to.
- Proved: a wall is unread just when you have no note on it. It's called right only for a note that has the true older feature, and misread only for one that doesn't.
- Proved: a photograph's two labels are the same whichever feature is the older.
- Only tested: that the list shows only in the true story, and the sentence on how the rock shows it. For all 999, both labels' dots are on each photograph.

**Every hint is true of your notes and your order when the hole was drilled.** A saved hole keeps the hint that it got, even from an earlier version.
- Proved: your trail is called sound just when a hole at its end would strike, and the faults that move the crown on it are exactly those that truly did, in any order. One that passed above the crown doesn't count. Working out the two trails is only tested.
- Proved: any other trail is blamed on a wall that you misread, if there is one. If not, it's blamed on unread walls if you have fewer notes than there are walls, and otherwise on your order.
- Only tested: that no wall has two notes, and that an order which is blamed does go against a note. Each hint is held to its words in three canyons, with any one wall unread, any one misread and any two events swapped.

**A number always gives the same canyon,** since a save holds the number and not the rock.
- Only tested, for all 999: the order of events, each wall's place, hovering place and question, and 16 cores, down to 20 m below the river, match a checksum in site/src/invent/fingerprints.txt.

Flight and saving are only tested. So is that a tab which takes up another's work shows what it would after a reload.

## Choices that the brief left open

- Answers aren't marked as you give them. The drill is the test, and a dry hole earns one hint.
- The pipe's barren stem shows on a wall, since its age couldn't be read otherwise. Its crown is always buried.
- You're told where the vent is, and how far each fault slipped. The puzzle is which faults moved the crown.
- A section has one scale across and down, so a long one is drawn smaller. A dashed line on the map shows where it runs.
- "Your theory" always follows your present order, and the rig's present depth, even over an old hole. That hole's own forecast is beside its core, in the notebook.
- A photograph's two names are side by side, since one above the other would suggest an order.
- The map's captions lie on top, so one may hide part of a rig or a hole that's just beside its marker.
- Drilling is allowed at any time, and a canyon can be started over.
- Some walls can be read from few places but the autopilot's. Elsewhere you see the wall's pin, which flies you there.
- Walls are numbered from west to east, but for a fold's wall that had to be moved to where the fold shows.

## The code

In site/src/, these folders have no vars or views:

| | |
|-|-|
| rock/ | Events, the rock that they leave, cores and the replay |
| land/ | Rivers, and the canyons carved along them |
| survey/ | What a wall shows, where the crown went, where a section runs, and the `Canyon` type |
| invent/ | Proposes canyons until one passes the checks |
| game/ | Notes, questions, photographs, holes, forecasts, comparisons and the reckoning |
| flight/ | The camera, the craft and the autopilot |
| paint/ | The pictures. Most of them, and the inventor, run as Wasm |

The page's state is in expedition.stet, pilot.stet, rig.stet and screens.stet, and its markup is in views/.

It uses Stet's look, icons, tabs, dialog, tooltips, extra/sortable and extra/gestures. It leaves these:
- widgets/shortcuts runs a command at a press, and flying needs keys that are held.
- extra/data_table sorts and filters, and a core's log is a short list that makes sense only by depth.
- extra/diff_view lines up text, and a forecast and its core have to line up by depth.
- extra/zoomable takes the arrow keys, which move the rig, and the whole map fits anyway.
- extra/panes would add a divider, and the notebook has no use for more room.
- widgets/toasts fade, and the news from a hole has to stay beside its core.
