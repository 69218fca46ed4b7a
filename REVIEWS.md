# Reviews

## 2027-01-09, of a14f609

I read the code and its claims, and drove the built page in headless Chromium, by mouse, finger and keyboard, on a software GPU.

These held:
- 340 random steps of tools, heat, undos and reloads. Each undo and reload gave back the right routes and cold rooms.
- Unpicking everything, running to Day 40, and undoing it all. Start over, agreed and declined. A browser with storage blocked.
- Ctrl+Z with Caps Lock and with Russian, Greek and German keys, in each dialog, and with the help over the books.
- All 20 routes, heat over the whole map and 20 slips, at Hurry. With drawing off, the slowest frame took 41 ms.
- The map's size before and after Undo was added, in 210 windows, by mouse and by touch. It's never smaller.

I found no fault in the rules about crates or in the books' figures. The three bugs are all small.

### Bugs, worst first

1. **After a right-click on the map, Ctrl+Z does nothing and the map sticks to the mouse.**
   - Input: build a cold room at Eastgate, and zoom in. Right-click the map, so that the browser's menu opens and takes the button's release. Close the menu, move the mouse over the map with no button down, and press Ctrl+Z.
   - Right: the map stays still and the room is undone, since no drag is under way and no dialog is open.
   - Seen: the map moved 100 pixels with the mouse, and the room stayed. The keys stayed dead off the map and after choosing another tool, until the next click on the map, which also uses the tool in hand. They die on an unzoomed map too. The Undo button still works.
   - Headless Chromium has no menu to take the release, so I sent the right button's press and left out its release. The page doesn't stop that menu. When the release does arrive, all is well.
2. **Redrawing a route along the same line isn't kept, so the other tab's work wins.**
   - Input: open two tabs. In the first, draw Eastgate to Far Point by keyboard, where the same keys give the same line. In the second, build a cold room at Eastgate. In the first, draw that route again with the same keys, and reload.
   - Right: Far Point has its route. Redrawing is a change, and README.md says that the tab that was changed last is kept.
   - Seen: the second tab's work was kept, and Far Point "needs a route".
3. **A slip that made no difference keeps its mark, if a later change made one.**
   - Input: at Day 8, 23:00, build a cold room in the empty hills at (480, 220) km, where no truck goes. At Day 9, 00:00, build one at Eastgate. At 01:00, undo twice.
   - Right: only Day 9 is marked. Day 8's one change was undone "at once", as README.md defines that.
   - Seen: Days 8 and 9 are both marked. Without the Eastgate room, neither is.

### For the owner to decide

- **With the clock running, a quickly undone slip often leaves its mark.** At Play, I unpicked Crossways' cold room and pressed Ctrl+Z about a second and a half later. Day 8 stayed marked, since crates had spent an hour unchilled. README.md says so, but the ticket says that a slip undone at once leaves no mark.
- **A slip in an old tab wipes out the newer tab's work, even if it's undone.** I opened two tabs, and built a route and a cold room in the second. In the first I unpicked a room and undid that. On reloading, the second tab had only the opening routes and rooms, and said "Your routes and cold rooms were kept." That follows "the tab that was changed last is kept", but nothing warns of it.
