# Reading the Canyon Walls

This is a geology puzzle that you fly through, in a web page. Long ago a volcanic pipe brought up diamonds, and then faults sliced off its rich crown and carried it away. The canyon walls show what happened when, and so where to drill. There are 999 canyons, and your work in each is kept in the browser.

## Running it

You need Stet and Node 22.15 or later, and Chromium for the tests. Stet's pages are experimental, and this one has been tried only in Chromium.

    stet run --watch                  # serves the page at http://127.0.0.1:8080
    stet prove --thorough             # proves the claims
    stet test --thorough --scripts    # runs the tests
    slow/every-canyon.sh              # checks all 999 canyons, in a few minutes

The ordinary tests check only 13 canyons in full, so run the last command after any change to rock/, land/, survey/, invent/ or the camera.

## A first game

Run `stet run --watch`, and open http://127.0.0.1:8080. On a first visit you're in canyon 1.

1. Press "Take me to wall 1". Choose which feature came first, and press "Next wall", until you've read all six.

   | Wall | Choose | Which came before |
   |-|-|-|
   | 1 | Great Fold | Slate-blue Sill |
   | 2 | Red Beds | Great Fold |
   | 3 | Slate-blue Sill | Diamond Pipe |
   | 4 | Diamond Pipe | Turquoise Fault |
   | 5 | Turquoise Fault | Raven Fault |
   | 6 | Raven Fault | Pale Beds |

2. Press "Put them in order". The page says "This order goes against 5 of your notes." Drag the events until they read, from the top: Pale Beds, Raven Fault, Turquoise Fault, Diamond Pipe, Slate-blue Sill, Great Fold, Red Beds. Now it says "This fits all of your notes."
3. Press "Choose where to drill". The notebook says "Turquoise Fault moved it 246 m southeast." and "Raven Fault moved it 256 m southeast."
4. Press "Follow my trail". It says "The rig is 490 m southeast of the vent.", "The hole would go 367 m deep." and "Your order expects 72 m of ore."
5. Press "Drill here". It says "Diamonds!", "The core has 72 m of blue ore from the pipe's crown." and "367 of 367 m match."

## How to play

**Read the walls.** Pick a numbered wall, and the autopilot flies to its *viewpoint*. Some walls can be read from few other places. Say which of its two features came first: whatever cuts is younger than what it cuts. "Hide labels" clears the view until you show them again or are asked about another wall. Walls are numbered from west to east, unless one was moved to show the fold.

To fly yourself, use the arrow keys or the buttons. A and D slide, and Q and E sink and rise. Drag to look around, and point at a rock for its name, or press N to name the one ahead.

**Order the events** until the list agrees with your notes and their photographs. Once it has every event, you see as you drag how much of each finished core it matches.

**Drill** whenever you like, placing the rig by a click or the arrow keys. You're told where the pipe erupted, which is its *vent*, and how far each fault slipped. The puzzle is which faults moved the crown, since from canyon 2 on, one is a red herring. The map traces the crown's *trail* by your order, right or wrong. A whole order also gives a free *forecast* of the rig's core, and a *section* of the land, to one scale, along the map's dashed line. Both follow your present order and the rig's depth, even over an earlier hole. A dry hole earns one hint, unless it's your last.

**Watch the true story** once the hunt is over. It says which faults moved the crown and which was too old to, marks your notes as they now stand, and explains each wall that you misread. The canyon's button, at the top, changes canyon or starts this one over.

## What's proved, and what's only tested

What's *proved* holds for every input, barring a panic or a call that never ends. What's *checked* is tested as each canyon is made, and it's proved that no canyon gets into the game without passing.

The page itself is only tested: passing your choices to the proved code, all that's written or painted, flying, saving, reloading and sharing work between tabs. So is the geology that the proofs and checks trust: the shapes of the events and the ground, the crown's trail, lines of sight, and the name of each meter of rock.

### The rock

**Every cliff and core is colored from the same ordered list of events.** The rock at any point is proved to be what the events would leave there, and a core to be that rock, from the ground down. The colors and a core's log are only tested.

**A feature never cuts anything younger than itself.** It's proved that no change to older events moves a younger feature's rock.

**A number always gives the same canyon,** since a save holds only the number. This is only tested, by a checksum of each of the 999.

**Any two kinds of rock look plainly different,** without red or green cones too, though a single bed may be closer. Without blue cones, only the Pale Beds and the Sulfur Fault look alike. To ordinary vision, no two are closer than paint/ordinary_gaps.txt records. Each rock and swatch is the color that its name says, and in a core the rock most like a swatch is its own. This is only tested, on average colors in four lights, without haze.

### The walls

**You're asked to order two events only when some exposed wall shows their relationship.** The younger has to run unbroken across the view, while the older stops against it. For a fold, a layer has to rise by 40 m, or lie flat across beds that do. The touch or the bend has to be on the wall's own bare rock, though it may be only a sliver.
- It's checked that each wall shows its true answer from its viewpoint, and that each event shares a wall with the next. So it's proved that only the true order agrees with every right answer.
- Each label is checked to be on its own feature, or for a fold on the Red Beds, between the scree and the rim and within 200 m of the wall's center.
- Whenever the view changes, the code makes sure that the wall can be read from there, with both labels' dots on screen and in sight. It's proved that no question is picked otherwise.
- It's only tested that `read_wall` judges all this rightly, and that the piece that it judges is all on screen. In all 999 canyons a slower second look agrees, the autopilot leads to every question, and both dots are on each photograph.

**Away from a question, the large button offers an unread wall,** while there is one. It's proved to be the nearest whose viewpoint is within 120 m, or else the first. Measuring that distance, height included, is only tested.

**The notebook holds just what you wrote.** An answer is proved to write just that wall's note, as you chose it, and to add just its events to your order. A move is proved to shift one event and change no note, and a note to clash just when your order goes against it. It's only tested that no event is listed twice, and no wall has two notes.

**Only a hint tells you whether a note is right before the hunt is over.** It's proved that a question's tip, the order of its choices and the places of a photograph's two names, side by side, don't depend on which feature is older. The true story's marks of right, misread and unread are proved true of your notes. When they show, and their explanations, are only tested.

### The holes

**The hunt is fair.** You have three holes, at least 10 m apart, and a strike ends the hunt.
- It's checked that at least two faults moved the crown, that there's at least 30 m of ore at its trail's end and none at the vent, and that the ore is buried, going by points 12 m apart. Only the barren stem shows on a wall.
- It's proved that there are at most three holes, and none after a strike. Each is where you asked, leaves the earlier ones alone, and strikes just when its core has ore.
- It's only tested that you get all three, that they're 10 m apart, and how much ore is counted. It's tested in all 999 canyons that no ore shows around the crown, that any one fault just on the wrong side of the pipe leads to a dry hole, and that the true story names the faults rightly.

**A new hole goes 150 m down, or to 20 m below the river if that's deeper.** The 150 m is proved, and so is that the forecast and the core are as long as the rig promised. The rest is proved to about a meter, for ground that's 0 to 450 m high. That the ground stays so is only tested.

**A forecast or a section depends on your order, and never on the true one.** It's the rock that the canyon's own events would leave in your order.
- It's proved that there's a forecast just when your order has every event, that it ignores the true order, and that with the true order it's the core.
- It's proved that a forecast and its core are compared by name, meter by meter, to that hole's depth, and that the count, the marks and the first difference are right.
- It's only tested that a wrong order is followed event for event, that touching marks are joined, and that the section is right and agrees with the forecast.

**Every hint is true of your notes and your order when the hole was drilled.** Your trail is called sound just when its end would strike and just the true faults move the crown, in any order. Otherwise the hint points to a misread wall, or failing that blames unread walls if you're short of notes, or else your order. That choice is proved. It's only tested that the hole gets that hint, and that a blamed order does go against a note.

**A hole keeps its depth, its forecast and its hint** until you start over. It's proved to record the forecast that stood at the rig, if one did. An earlier version's hole may have no forecast, or end 20 m below the river however short that is, and it's proved that such a hole is never deepened. The exception is a tab that's still running an earlier version, whose saves may cost holes in any canyon their extra depth or their forecast.

### The page

**Damage to one canyon's saved entry never costs another canyon's work.** A bad record of where you were opens canyon 1. A save that's cut short starts afresh, unless it's cut just after `]}`, when it keeps its whole entries. If work couldn't be read, every tab says so until you dismiss that, through reloads too. The next save drops that work, and copies the damaged text to the key `canyon-walls.unread`.
- It's proved that a whole save is taken as it is, that saving leaves other canyons' entries alone, and that an entry is taken up if any has the canyon's number and work that fits. Salvaging, the message and what fits are only tested.
- An entry that can be read but doesn't fit is ignored whole, without a word, and the next save in that canyon writes over it.
- The rule's one exception is two entries that have one number and both fit. The first is taken.

**A stalled connection delays a canyon by at most 5 s,** since the page invents it by itself if no worker is ready in 3 s. This is only tested.

**The layout is only tested.** All four tabs show whole from 320 wide. Neither the question's card nor the small map covers the piece of wall that's judged. The two name tags keep off each other, and off their dots and the wall's center unless those are at the picture's top or bottom. "Hide labels" leaves no tag, line or dot.

## Limits

- A wrong order can strike by luck. In 522 canyons, some order that has the red herring follow the pipe still ends over ore. A fault may also leave a piece of the crown behind, as in canyon 561, and the true story doesn't mention it.
- A wrong order can match every meter of a core, as in canyon 1 with the pipe before the sill.
- The height gauge, the flight buttons and the labels may lie over part of a wall, and a label's dot may sit right on a contact. The map's captions may hide part of a rig or a hole.
- On a touch screen of 568 by 320, the last line of the question's card is at the bottom edge.
- The keyboard's focus leaves "Drill here" after a hole, and forced colors hide the swatches and the section's poles.

## The code

The scenery is painted pixel by pixel on 2D canvases, and no rock is stored: `rock_at` works it out from the list of events, and `stone_color` colors it. The code is in site/src/, with each file's tests beside it. These folders have no vars or views.

| Folder | What it has |
|-|-|
| rock/ | Events, the rock that they leave, a hole's depth, cores and the replay |
| land/ | Rivers, and the canyons carved along them |
| survey/ | What a wall shows, where the crown went, where a section runs, and the `Canyon` type |
| invent/ | The inventor, which proposes canyons until one passes the checks, and its worker |
| game/ | Notes, questions, tips, the next unread wall, photographs, holes, forecasts, comparisons, the reckoning, and reading a save |
| flight/ | The camera, the craft and the autopilot |
| paint/ | The pictures, most of which run as Wasm, as the inventor does |

The markup starts in app.stet, and the rest is in views/, where a view may have vars of its own. These files hold the state that's shared.

| File | What it holds |
|-|-|
| expedition.stet | The canyon, with its notes and holes |
| saving.stet | The save |
| pilot.stet | The craft, the view's size, and whether the labels are hidden |
| rig.stet | The rig's place, and whether it's drilling |
| screens.stet | Which screen is showing |
| views/travel.stet | Whether the canyon is ready |
| views/controls.stet | Whether N's sight is on |

The page tests share the steps in views/player.tests. Those of saves and tabs are in saving.tests, other_tabs.tests and views/lost_work.tests.

The page uses Stet's look, icons, tabs, dialog, tooltips, extra/sortable and extra/gestures. It leaves these parts.
- widgets/shortcuts runs a command at a press, and flying needs keys that are held.
- extra/data_table sorts and filters, and a core's log makes sense only by depth.
- extra/diff_view lines up text, and a forecast and its core line up by depth.
- extra/zoomable takes the arrow keys, which move the rig, and the whole map fits anyway.
- extra/panes would add a divider, and the notebook needs no more room.
- widgets/toasts lie over the page, but a hole's news belongs beside its core, and news of lost work mustn't hide a wall.
