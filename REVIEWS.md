# Reviews

## 2027-01-09, of a14f609

I read the code and its claims, and drove the built page in headless Chromium, by mouse, finger and keyboard, on a software GPU.

These held:
- 340 random steps of tools, heat, undos and reloads. Each undo and reload gave back the right routes and cold rooms.
- Unpicking everything, running to Day 40, and undoing it all. Start over, agreed and declined. A browser with storage blocked.
- Ctrl+Z with Caps Lock and with Russian, Greek and German keys, in each dialog, and with the help over the books.
- All 20 routes, heat over the whole map and 20 slips, at Hurry. With drawing off, the slowest frame took 41 ms.
- The map's size before and after Undo was added, in 210 windows, by mouse and by touch. It's never smaller.

I found no fault in the rules about crates or in the books' figures. The three bugs are all small.

### Bugs, worst first

1. **After a right-click on the map, Ctrl+Z does nothing and the map sticks to the mouse.**
   - Input: build a cold room at Eastgate, and zoom in. Right-click the map, so that the browser's menu opens and takes the button's release. Close the menu, move the mouse over the map with no button down, and press Ctrl+Z.
   - Right: the map stays still and the room is undone, since no drag is under way and no dialog is open.
   - Seen: the map moved 100 pixels with the mouse, and the room stayed. The keys stayed dead off the map and after choosing another tool, until the next click on the map, which also uses the tool in hand. They die on an unzoomed map too. The Undo button still works.
   - Headless Chromium has no menu to take the release, so I sent the right button's press and left out its release. The page doesn't stop that menu. When the release does arrive, all is well.
2. **Redrawing a route along the same line isn't kept, so the other tab's work wins.**
   - Input: open two tabs. In the first, draw Eastgate to Far Point by keyboard, where the same keys give the same line. In the second, build a cold room at Eastgate. In the first, draw that route again with the same keys, and reload.
   - Right: Far Point has its route. Redrawing is a change, and README.md says that the tab that was changed last is kept.
   - Seen: the second tab's work was kept, and Far Point "needs a route".
3. **A slip that made no difference keeps its mark, if a later change made one.**
   - Input: at Day 8, 23:00, build a cold room in the empty hills at (480, 220) km, where no truck goes. At Day 9, 00:00, build one at Eastgate. At 01:00, undo twice.
   - Right: only Day 9 is marked. Day 8's one change was undone "at once", as README.md defines that.
   - Seen: Days 8 and 9 are both marked. Without the Eastgate room, neither is.

### For the owner to decide

- **With the clock running, a quickly undone slip often leaves its mark.** At Play, I unpicked Crossways' cold room and pressed Ctrl+Z about a second and a half later. Day 8 stayed marked, since crates had spent an hour unchilled. README.md says so, but the ticket says that a slip undone at once leaves no mark.
- **A slip in an old tab wipes out the newer tab's work, even if it's undone.** I opened two tabs, and built a route and a cold room in the second. In the first I unpicked a room and undid that. On reloading, the second tab had only the opening routes and rooms, and said "Your routes and cold rooms were kept." That follows "the tab that was changed last is kept", but nothing warns of it.

## 2027-01-09, of 0eddebc

The last review was mostly of Undo, so this one is of the rest: aiming the tools, the twins, the blanket, the depots' tables, heat and long runs. I read the code, and drove the built page in headless Chromium, on a software GPU, stepping its frames by hand. The code is the same as at a14f609, so the three bugs above still stand.

These held:
- Four runs of 28 days, with random routes, cold rooms, heat and following, read off the page each hour. No crate's record was rewritten, its life always matched its stripes, the tally added up, and each crate in a depot's table had more life than its trip and wait would use.
- 300 days on a phone. The heap stayed near 7 MB, nothing scrolled sideways, and the books agreed with the tally.
- A heat wave in the west, and then up to 100 strokes in the east, by `stet eval`. The west was never more than 1° cooler, then or 12 or 24 hours later.
- Losing the GPU with the books open, turning a zoomed phone, leaving and coming Back, and dark mode.

I found no fault in the rules about crates, and no lost work.

### Bugs, worst first

1. **A cold room that's put on a place's name, or on the front of its yard, doesn't chill that place, though it looks as if it does.**
   - Input: on a first visit in a window of 1280 by 720, pause at Day 8, 09:00. With the Cold room tool, click the middle of the name "Eastgate". Run to Day 14, 09:00, and open the books.
   - Right: Eastgate is chilled, as it is by a click at the foot of its building: 4 crates spoil there, against the other country's 28, and the line says "5 more sold, 24 fewer spoiled". The hint says "Put one at a place", and the Route tool takes that same click to mean Eastgate.
   - Seen: a room is spent, and the depot's building stands on its frost, with no message. But the room is 48 km from the depot and only ices passing trucks. 27 crates spoil at Eastgate, and the line says "5 more sold, 5 fewer spoiled", so a learner would conclude that chilling a depot hardly helps.
   - Tapping that name in a window of 390 by 800 gives "1 more sold, 1 fewer spoiled". Clicking the front row of Eastgate's crates, at (690, 405) km, gives "3 more sold, 5 fewer spoiled", with those crates drawn on the frost while they gain warm stripes.
   - All twelve names miss their place, at 1280 by 720 and at 1920 by 1080. Clicking the name of a place that has a room builds a second one beside it.
2. **A followed crate's forecast is cut off on tablets and phones.**
   - Input: on a first visit in a window of 1024 by 768, pause at Day 8, 09:00. Follow Crate 187, on the truck to Larkhaven, and sweep heat from the truck to Larkhaven.
   - Right: "now forecast to reach Larkhaven with 55%, not 73%". It's the only place where the page says what the heat will do to that crate.
   - Seen: "now forecast to reach Larkhaven with 5…", with no way to read the rest. The line is also cut in windows that are 320, 360, 390, 768, 940 and 1080 wide, and is whole at 1180. At 940, even the usual "forecast to reach Larkhaven with 73%" loses its figure.
3. **After the keyboard's cross has rested on the blanket for a while, Enter does nothing.**
   - Input: on a first visit, pause at Day 8, 09:00. Tab to the blanket, and press Down and then Right three times. Press P, and leave it for 90 seconds, to Day 11, 09:00. Press P again, let the needle catch up, and press Enter.
   - Right: it follows the crate under the cross, which is Crate 284. The cross still shows, and the note says "Enter follows its crate".
   - Seen: the trace has gone from the map, and the page stays on Crate 279. An arrow brings the trace back.

### For the owner to decide

- **With forced colors, as in Windows' high contrast themes, the stripes and the chart are blank.** In Chromium's imitation of that mode, both twins' bars are empty boxes, the blanket's key has no colors, and the books' chart has no ribbons. The map and the blankets are fine. Nothing promises this mode.
- **On a phone that's held sideways, messages cover the east of the map.** In a window of 844 by 390, a few quick undos stack three messages over Eastgate, Oxbow and Saltmarsh. They hide what was undone there, and lie in the way of a tap until they go.
