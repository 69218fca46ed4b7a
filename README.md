# Berries Remember the Heat

A quilted island, drawn in the browser by WebGPU, where berries go from farms to depots to shops. Each hour adds a stripe to every crate, in the color of the temperature that it met, and a warmer hour uses more of its life. Depots send their most worn crates to the nearest shops. When a crate is sold or spoils, its stripes are knitted into a blanket, whose columns show where the chill was broken.

- **Sweep a heat wave** over the country. One also comes by itself every six days.
- **Draw routes** by hand. The line that you draw sets the journey time. Hills are slow but cool, and the sea takes a ferry.
- **Place cold rooms,** at a yard or by a road, where trucks take on ice. You have eight.
- **Follow two crates** that were picked together, and read what each depot last sent where.
- **Point at the blanket** to trace a crate's hours over the map, and click to follow it.
- **Open the books,** from the line beside the map, to see whether your changes helped.
- **Undo a slip,** with the button, or Ctrl+Z or ⌘Z.

Without a pointer, Tab to the map or the blanket, and use the arrows and Enter. Press `?` for the rest.

    stet run      # serves it at http://127.0.0.1:8080
    stet test     # runs the tests, some of them in Chromium
    stet prove    # proves the claims

## Where a cold room goes

With the Cold room tool, a place's name, its building and anywhere that its crates can stand all mean that place, in every window and at every zoom. A click there builds the place's room, or takes back the one that it has, and the outline under the pointer shows which. A name wins over another place's yard, and a click on an ice house takes back that one.

Elsewhere, a click within 42 km of a place or a cold room means the nearer of them, and any other builds a room on that spot. **Such a room only ices passing trucks, even if its frost touches a yard.** A kept room comes back just where it was, even if that's in a yard.

## What a depot sends

A depot forecasts each trip, and then the wait on the shelf until the crate's first chance of a customer. Customers come on the hour, from 08:00 to 19:00, and never for a crate in the hour that it's unloaded, so the wait is from 1 to 13 hours. A crate may take a trip only if its life is more than the two will use together. Among those trips, the most worn go nearest, by journey time alone, and counting only the shops that have ordered. Farms don't check the forecast.

## The other country, and the books

Beside yours runs the country as it would be without your changes. It has the same clock, rules, customers and weather, with all the heat that you sweep, and its routes and cold rooms never change. On every visit, and after Start over, the comparison begins on Day 8, 09:00, against the opening routes and cold rooms, and kept work counts as a change made then. **Compare from now** makes the other country a copy of yours, and empties the books. Only the books and their line show the other country.

The books count what happens in each after the comparison begins, whenever the crate was picked: crates picked, left unpicked, sold and spoiled, the average life left in those sold, and customers turned away by an empty shelf. A farm leaves two unpicked whenever it's time to pick and its yard hasn't room for both. Those get no row, and aren't in the sum of crates. The books give totals, each place, the newest 30 days, and the newest 60 rows of both blankets. What happens at 00:00 belongs to the new day, and a day on which you changed a route or a cold room is marked.

## Undo

A change is drawing, redrawing or unpicking a route, or building or taking back a cold room, and what a tool refused isn't one. Undo takes back the latest, whether or not the clock is running, and says what it was. It gives back exactly the routes and cold rooms that you had before, and leaves the clock, the crates, the heat and the tool in your hand alone. It goes back through your newest 20 changes, and there's no redo. Heat and Compare from now aren't undone, and don't count among the 20. After a reload or Start over there's nothing to undo. The keys do nothing during a drag, or while a dialog is open.

A slip that's undone at once leaves the books' marks as they were before it. "At once" means before it or a later change has made any difference to a crate, a truck or a depot's table, within 24 hours on the clock, and with no Compare from now in between. Any other undo is like a change of its own: it marks its day, and the earlier mark stays, so that the two countries never differ without a mark to say why.

## What the browser keeps

Your routes and cold rooms are kept after each change to them and each undo, and a reload gives back just those, with the same hours for each route. Heat, crates, the clock, the books and the other country aren't kept: every visit opens on Day 8, 09:00, with the same past, and your work is in force from then. Of two tabs, the one that was changed last is kept. Whatever Undo counts as a change is one here too, even redrawing a route along the same line. If what's kept can't be read, or the tools would refuse any of it, the page opens as a first visit and says so. **Start over** asks, and then forgets it all.

## The rules

These are **proved** of the simulation, and those about crates hold in both countries. Two things that they all rely on are only tested: which temperature a crate is given, and the page around the simulation, which turns your clicks and keys into changes, keeps your work and shows the results. Any other gap is named beside its rule.

- **Freshness never rises.** Each hour lowers every crate's freshness and adds one stripe to its record. Loading, sending, unloading and selling change no crate's freshness.
- **What a crate has lost is the sum of its recorded hours at their rates,** and a warmer hour never costs less than a cooler one. Between 4° and 36°, seven degrees more always costs more.
- **A depot never sends a crate that's forecast to spoil before its first chance of a customer.** The forecast covers every hour of the trip and of the wait on the shelf, in the weather and the cold rooms as they are when the truck leaves, so it includes any heat that you've swept by then.
- **The forecast comes true.** Unless the weather or the cold rooms are changed while its truck is out, no crate spoils on the way to a shop, and each arrives with just the freshness that was forecast. Unless they're changed before its wait is over, none spoils before its first chance of a customer. If they are changed, the forecast for the rest of the trip is worked out afresh.
- **A crate rides for all of its trip's hours,** and gets off where the trip ends, unless it spoils first. It only reaches a shop on a delivery, and never goes back a stage. Drawing or unpicking a route, placing a cold room and sweeping heat move no crate and no truck. How many hours a drawn line takes is only tested, except that it's from 1 to 36.
- **The most worn go nearest.** A crate takes the shortest trip that it's forecast to survive along with its wait, unless that truck is full of crates that are at least as worn. It only stays behind if every such truck is. No delivery takes more crates than it has seats. Farms load their most worn crates first, and shops sell theirs first. That a depot has a truck for each of its routes, with a seat for each crate that the shop ordered, is only tested.
- **Every crate ends up sold or counted as spoiled,** and only once. The crates picked always equal those on the way, plus those sold, plus those spoiled. None is still on the way after 250 hours, and none is sold spoiled. That any are sold at all is only tested.
- **Routes and cold rooms stay until you change them.** Time changes none, and nor does sweeping heat. Opening or closing a route touches no other, and a new cold room joins the rest. That taking one back leaves the rest is only tested.
- **Only your routes and cold rooms make the two countries differ.** Both always have the same clock and weather, and neither time nor your tools change the other's routes or cold rooms. Until you change one of yours, they have the same crates, books and rows, whatever heat you sweep. Your change marks its day, and time, heat and a refused change mark none. While no day is marked the two are the same, even if Undo has taken marks away.
- **Undo gives back exactly the routes and cold rooms that you had before that change,** in the same order, and touches no crate, truck, count or weather. It goes back through your newest 20 changes. Time, heat, a refused change and Compare from now don't alter how far back it can go. A visit begins with nothing to undo, and then Undo does nothing.
- **A slip that's undone at once leaves the marks as it found them.** That's proved only if no later change has made a difference meanwhile. If one has, the slip keeps its mark. Any other undo marks its day, and no day loses its mark unless the undone change was all that marked it.
- **The books count everything once.** They have every crate that each country has picked, sold or spoiled since the comparison began, and no other. The places and the trucks add up to the totals, and so do the days, while there are fewer than 30. Both countries have the same sold plus turned away, and the same picked plus unpicked. The chart has each day since the comparison began, or else the newest 30. That each thing is entered at the right place and on the right day, and the average of the life left, are only tested.
- **Comparing never changes your country.** Each hour does to it just what it would with no other country. Compare from now empties the books and makes the other country an exact copy of yours. Its only other effect is that undoing an earlier change will mark the day.
- **A later visit has a first visit's past.** Bringing your work back changes no crate, truck, count, row or weather.
- **The page only starts over once you've agreed.** What it then forgets is only tested.
- **Each finished crate gets just one row,** wherever it ends, and no other crate gets one. The blanket keeps the newest 240.
- **Squeezing a stage's hours into seven stitches hides no break.** Each stitch is the warmest of the hours that it stands for, and every hour has a stitch in its stage that's at least as warm.
- **Pointing at a stitch picks that same hour,** of that row's crate, and doesn't change which crate you follow.
- **The keyboard's cross on the blanket traces the crate of the row that it's on,** however long it has rested. That it's drawn on that row, and that Enter follows the crate, are only tested.

The proofs say nothing about a call that panics. That each crate's place or truck has a temperature for the hour is **checked at run time**, as are indexes and sums.

These are **only tested**.

- Each crate is given the right temperature for where it is, each depot offers all its routes and reports what it did, and trucks and yards stay within their limits. country/audit.tests checks these hour by hour against a plain model, while routes, cold rooms and heat are changed at random. The model shares the air's formula and the routes' shapes with the code, and those have their own tests.
- Both countries and their books agree with a plain model, in comparison.tests, while routes, cold rooms and heat are changed, changes undone and comparisons begun at random. That model shares the trade's hour with the code, so audit.tests checks who is turned away and what's left unpicked, sharing the customers' random numbers.
- The other country has the opening routes and cold rooms after a reload and after Start over.
- More heat never wipes out earlier heat. Beyond 120 gusts the most alike are merged, which can shift the edge of a thickly scribbled patch.
- A reload gives back just your routes and cold rooms, with the same shapes and hours, after an undo too. The tests also try two tabs, changes that look just alike, a browser that keeps nothing, and kept work that can't be used.
- A cold room on a place's name, building or crates chills that place. The tests aim at the corners of each, as it's drawn, and at the names in four windows, two of them zoomed.
- All that's said of the twins is whole, and the map doesn't move as it changes. Both are measured at widths from 320 to 1,280.
- A mouse with no button down doesn't move the map, sweep heat, draw a route or stop Undo's keys. A test can't open the browser's menu, so it sends the events that the page would get.
- A depot's table shows all six shops without moving the map, no note covers a building, nothing on the map hides the ringed hour, and neither the books' line nor Undo takes room from the map. These are measured in a phone's window and a laptop's. On a phone, a traced hour's note is whole and the books don't scroll sideways.
- The tools, Undo and the books, by mouse, by finger and by keyboard, and when Undo's keys do nothing.
- The timetable, what shops order, the blanket's verdict, and that twins are picked together.
- All that's drawn and written. The page's tests open it with a GPU, and look in the picture for the land, buildings, roads, cold rooms, trucks, crates, heat, night, blanket and ring. That GPU is drawn in software, and the page hasn't been seen on a real one.

## Limits

- A slip keeps its mark once it or a later change has made a difference, even within seconds.
- A change or an undo in an older tab replaces the work that a newer tab kept.
- With forced colors, the twins' stripes, the blanket's key and the books' chart are blank.
- On a phone that's held sideways, messages may cover part of the map until they go.

## What the brief left open

- There are seven bands of temperature, and an hour uses from 0.4% to 7.5% of a crate's life. A crate's last hour is charged in full, so the sum stays exact, and the page shows 0%.
- A crate that no trip would get to a customer stays at its depot. If you change the weather or the cold rooms while a truck is out, its crates can still spoil on the road, and a followed crate's forecast says so. That forecast is for its arrival, and leaves out the wait.
- A worn crate takes a longer, colder road if the short one, or the wait after it, would kill it.
- The depot's table gives tenths of a percent, so that a trip and a wait can be added up and compared with a crate's life.
- Routes join a farm to a depot, or a depot to a shop. A truck finishes its trip even if its route is unpicked or redrawn.
- A crate that spoils before it's delivered gets a row too, since it has the most to tell.
- Kept work marks Day 8, unless it's just the opening routes and cold rooms, as when you built a room and took it back.
- In the books, more picked, more sold and more life left are better, and so are fewer of the rest. The difference in life left is between the two rounded figures, and a place stands out if any figure that it shows differs.
- Both blankets begin with the rows that yours had when the comparison began.
- The books cover the map while they're open, and have their own clock and speed buttons. Their line takes its room from the big blanket.
- A traced hour's note stays on the map and off the zoom's buttons. Other notes leave a zoomed map with their place.
- A name or the zoom's buttons disappear while they'd hide the ringed hour. If the ring is outside a zoomed map, the map moves until you stop pointing. A phone's page isn't scrolled back to the map, since that would move the blanket from under your finger.
- If the browser won't keep a change, the page says so once. Work that can't be brought back stays in the browser until your next change, or until you start over.
- Undo doesn't turn back the clock. An hour that a crate spent in or out of a cold room stays spent, and a truck finishes its trip on a route that's undone.
- Holding Ctrl+Z undoes just one change, since there's no redo. Dragging the map counts as a drag.
- An undo is always kept, so its tab counts as the one that was changed last.
- The paving in front of a building counts as its yard. In a yard or on a name, only a click right on an ice house takes that back, and elsewhere one within 16 km of its middle does.
- If the browser's menu opens during a drag, or takes the button's release, the drag is given up: a line is dropped, and heat that was swept stays. A mouse with no button down is ignored while a finger is on the map.
- Where the twins' words wrap, their bars get thinner.
- The needle rests while the blanket is pointed at, until it's 80 rows behind. Then a pointer's trace ends, and the keyboard's cross traces each row that passes under it, until an arrow holds the needle again.
- From 940 to 1,040 pixels wide, the tools drop their icons to make room for Undo.
- A finger's heat waits until it lifts, moves or stays for 0.4 s, so that a pinch only zooms.

## The code

It's all in site/src. rules/ has the proved rules, in whole numbers. country/ has the land, the weather, the trucks and the trade's timetable. books.stet keeps one country's books, and comparison.stet runs the other country. world.stet and hand.stet add the motion between hours, and the tools. history.stet keeps the changes that Undo goes back through, and tries each hour without the slips among them. works.stet writes your work down and brings it back: a route is kept as the line that was drawn, and saved/ records that layout. picture/ draws, with no images: nearly everything on the map is a list of felt pieces for one shader. page/ has the views.

The page uses Stet's look, icons, dialog, toasts, tabs, shortcuts, list_keys, data_table and gestures, and zoomable's rules and buttons. It leaves out the `Zoomable` view, which enlarges markup and takes drags for itself, since the canvas has to be redrawn sharply and its drags belong to the tools. It leaves out tooltips, which attach to elements and so can't point at a stitch on a canvas, and which would leave a finger nothing to read on the chart. It leaves out extra/undo, whose steps are private, since each hour has to look at the earlier layouts, and the claims speak of them. Stet has no chart, so that's plain markup. It uses `Storage` and not `storage.slot`, which would keep two tabs the same.
