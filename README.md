# Reading the Canyon Walls

A geology puzzle that you fly through. Long ago a volcanic pipe brought up diamonds, and then faults sliced off its rich crown and carried it away. The canyon walls show what happened when, and so where to drill.

1. **Read the walls.** Pick a numbered wall and the autopilot flies there. Say which of its two features came first: whatever cuts is younger than what it cuts. To fly yourself, use the arrow keys, A and D to slide, and Q and E to sink and rise, or the buttons on the screen. Drag to look around, and point at any rock for its name.
2. **Order the events** until the list agrees with your notes.
3. **Drill.** The map traces the crown by *your* order, right or wrong. You have three holes, and each brings up a striped core.
4. **Watch the true story** play out on a cutaway block, from the first bed of sand to the carving of the canyons.

There are 999 canyons, each invented from its number. From the second on, one fault is a red herring. Your work is kept in the browser.

It's written in Stet, whose pages are experimental, and has been tried only in Chromium. The scenery is painted pixel by pixel on 2D canvases.

    stet run --watch                  # serves it on port 8080
    stet prove --thorough
    stet test --thorough --scripts    # needs Node 22.15 or later, and Chromium
    slow/every-canyon.sh              # checks all 999 canyons, in a few minutes

## The rules that it keeps

**Every cliff and drill core is colored from the same ordered list of events.** No rock is stored. `rock_at` works out the rock at a point from the list, and `stone_color` colors it. Light, haze, soil on the plateau, and sand and water on the canyon floor are painted over that.
- Proved: `rock_at` gives what the events would leave, taken in order, and each meter of a core is `rock_at` at that depth.
- Only tested: the shape of each kind of event, and the pixels of cliffs, cores, maps and the replay.

**A feature never cuts anything younger than itself.**
- Proved: swap the events before any one for any others at all, and the rock of that event and of every later one is still just where it was.

**The player is asked to order two events only when some exposed wall shows their relationship.** `read_wall` looks along lines of sight from where the player will hover, and judges only by what they meet. It wants the younger feature to run unbroken across the view while the older one stops against it. For a fold, it wants a layer that's plainly bent, or one that lies flat across bent beds.
- Checked for every canyon as it's made, and it's proved that a `Canyon` can't exist otherwise: `read_wall` accepts each question's wall, what it reads there is the true order, and each event shares a wall with the next.
- Proved: the wall that's picked for a question is one of those, and a new note names just that wall's two features. An order of all the events that agrees with every wall is the true one, so nobody has to guess.
- Only tested: that `read_wall` judges walls rightly, and that the page asks nothing else. The list to be ordered holds only events that you've noted, and is marked only against your own notes.

**The hunt is fair.**
- Checked for every canyon in the same way: a hole at the end of the true trail finds at least 30 m of ore.
- Proved: there are at most three holes and none after a strike, and a hole strikes just when its core has ore. The tip under a question is the same whichever feature is the older.
- Only tested, for all 999 by the slow script: each number does give a canyon, no ore shows at the surface, and each label points at its own feature.

Flight, saving and the advice after a dry hole are only tested.

## Choices that the brief left open

- Answers aren't marked as you give them. The drill is the test, and a dry hole earns one hint.
- The pipe's barren stem shows on a wall, since its age couldn't be read otherwise. Its crown is always buried.
- You're told where the pipe's root is, and how far each fault slipped. The puzzle is which faults moved the crown.
- Drilling is allowed at any time, and a canyon can be started over.
- A save holds a canyon's number and not its rock. Saved work that doesn't fit its canyon is ignored, so a change to the inventor can cost players their notes.

## The code

In site/src/, these folders have no vars or views:

| | |
|-|-|
| rock/ | Events, the rock that they leave, cores and the replay |
| land/ | Rivers, and the canyons carved along them |
| survey/ | What a wall shows, where the crown went, and the `Canyon` type |
| invent/ | Proposes canyons until one passes the checks |
| game/ | Notes, questions and holes |
| flight/ | The camera, the craft and the autopilot |
| paint/ | The pictures. Most of them, and the inventor, run as Wasm |

The page's state is in expedition.stet, pilot.stet, rig.stet and screens.stet, and its markup is in views/.

It uses Stet's look, icons, tabs, dialog, tooltips, extra/sortable and extra/gestures. It leaves these:
- widgets/shortcuts runs a command at a press, and flying needs keys that are held.
- extra/data_table sorts and filters, and a core's log is a short list that makes sense only by depth.
- extra/zoomable takes the arrow keys, which move the rig, and the whole map fits anyway.
- extra/panes would add a divider, and the notebook has no use for more room.
- widgets/toasts fade, and the news from a hole has to stay beside its core.
