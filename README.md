# Berries Remember the Heat

This is a small world for someone who is learning the produce trade. It shows why two crates that were picked together can have very different lives left, and lets you try to do better.

On a quilted island, berries go from farms to depots to shops. Each hour adds a stripe to every crate, in the color of the temperature that it met, and a warmer hour uses more of its life. When a crate is sold or spoils, its stripes are knitted into a blanket, whose columns show where the chill was broken. You draw routes, place cold rooms and sweep heat waves, and the books say whether you helped.

## Try it

You need Stet, and a browser that has WebGPU.

    stet run      # serves it at http://127.0.0.1:8080
    stet test     # runs the tests, some of them in Chromium
    stet prove    # proves the claims

The page opens on Day 8, 09:00, with the clock running. If you've been here before, press **Start over** first.

1. **Find where the chill broke.** The words above the blanket say "The chill broke most at Redrow." About twelve seconds later, at 19:00, they name Eastgate, and they go on changing with the weather. Point at a warm stitch to see that hour on the map.
2. **Make a change.** Eastgate is a depot with no cold room. Choose **Cold room**, and click its name. Frost spreads round it, and the hint says "You have 4 left."
3. **Reload the page.** The clock goes back to Day 8, 09:00, and your room stays, so it doesn't matter how long you took.
4. **Let it run.** Press **Hurry**, the last of the three buttons by the clock, and then **Pause** on any day from 12 to 40. You have nearly three minutes in which to do that.
5. **See whether it helped.** Click the line "Your changes since Day 8, 09:00" to open the books, and point at Day 11 in the chart. It reads "Yours: 24 sold, 3 spoiled" and "Other: 24 sold, 14 spoiled", so your room saved eleven crates from spoiling that day.

You can also follow a crate and its twin, and read what each depot last sent where. Without a pointer, Tab to the map or the blanket, and use the arrows and Enter. Press `?` for the rest.

## The rules

### Crates and depots

There are seven bands of temperature, and an hour uses from 0.4% to 7.5% of a crate's life. A crate's last hour is charged in full, and the page then shows 0%.

A depot forecasts each trip, and then the wait on the shelf until the crate's first chance of a customer. Customers come on the hour, from 08:00 to 19:00, and never for a crate in the hour that it's unloaded, so the wait is from 1 to 13 hours. A crate may take a trip only if its life is more than the two will use together, and the depot's table gives tenths of a percent so that you can add them up.

Among those trips, the most worn crates go nearest, by journey time, to the shops that have ordered. So a worn crate takes a longer, colder road if the short one or its wait would kill it, and stays at the depot if every trip would. Farms load their most worn crates first, with no forecast, and shops sell theirs first.

If you change the weather or the cold rooms while a truck is out, its crates can still spoil on the road. A followed crate's forecast says so. That one is for its arrival, and leaves out the wait.

### The tools

**Heat waves** are swept by dragging, and one comes by itself every six days. More heat never wipes out earlier heat. A finger's heat waits until it lifts, moves or stays for 0.4 s, so that a pinch only zooms.

**Routes** join a farm to a depot, or a depot to a shop. The line that you draw sets the journey time. Hills are slow but cool, and the sea takes a ferry. A truck finishes its trip even if its route is unpicked, redrawn or undone.

**Cold rooms** chill a place, or give ice to the trucks on a road. You have eight. A click with that tool builds a room or takes one back, and the outline under the pointer shows which. In every window and at every zoom, it means the first of these that fits:

1. It means an ice house. On a name, a building or a yard it has to be right on one, and elsewhere within 16 km of its middle.
2. It means the place whose name it's on.
3. It means the place whose building or yard it's on. A yard is the paving, and anywhere that crates can stand.
4. It means the nearest place or cold room within 42 km.
5. It builds a room on that spot. Such a room only ices passing trucks, even if its frost touches a yard.

**A mouse's drag** is given up if the browser's menu opens, or takes the button's release. A line is then dropped, and heat that was swept stays. A mouse with no button down is ignored while a finger is on the map.

### The blanket

Each crate gets a row, even one that spoils before it's delivered, and the blanket keeps the newest 240. Point at a stitch to trace its crate over the map and ring that hour, and click to follow the crate.

A needle adds the rows at its own pace. It rests while you point, until it's 80 rows behind. Then a pointer's trace ends, and the keyboard's cross traces each row that passes under it, until an arrow holds the needle again.

Nothing hides the ringed hour. A name or the zoom's buttons disappear while they would, and a zoomed map moves to show it until you stop pointing. A phone's page isn't scrolled back to the map, since that would move the blanket from under your finger.

### The other country, and the books

Beside yours runs the country as it would be without your changes, which only the books and their line show. It has the same clock, rules, customers and weather, with all the heat that you sweep, and its routes and cold rooms never change. On every visit, and after Start over, the comparison begins on Day 8, 09:00, against the opening routes and cold rooms. **Compare from now** makes the other country a copy of yours, and empties the books.

The books count what happens in each country after the comparison begins, whenever the crate was picked. They have the crates picked, left unpicked, sold and spoiled, the average life left in those sold, and the customers turned away by an empty shelf. A farm leaves two unpicked whenever it's time to pick and its yard hasn't room for both. Those get no row, and aren't in the sum of crates.

More picked, more sold and more life left are better, and so are fewer of the rest. The difference in life left is between the two rounded figures.

The books give totals, each place, the newest 30 days, and the newest 60 rows of both blankets, which begin with the rows that yours had. A place stands out if any figure that it shows differs. What happens at 00:00 belongs to the new day.

### Changes, Undo and marks

A change is drawing, redrawing or unpicking a route, or building or taking back a cold room. Redrawing a route along the same line is one. Heat, Compare from now and what a tool refused aren't. Each change marks its day in the books.

Undo takes back your latest change, whether or not the clock is running, and says what it was. It goes back through the newest 20, and there's no redo. It leaves the clock, the crates, the heat and the tool in your hand alone, so an hour that a crate has spent stays spent. After a reload or Start over there's nothing to undo. Its keys are Ctrl+Z and ⌘Z. They undo once however long they're held, and do nothing while a dialog is open or during a drag, even of the map.

A slip that's undone at once leaves the marks as they were before it. "At once" means within 24 hours on the clock, with no Compare from now in between, and before it or a later change has made any difference to a crate, a truck or a depot's table. With the clock running, that may be only seconds. Any other undo marks its own day, and the earlier mark stays, so that the two countries never differ without a mark to say why.

### What the browser keeps

Your routes and cold rooms are kept after each change and each undo. A reload gives them back exactly, with the same hours for each route, and even a room that stands in a yard. Heat, crates, the clock, the books and the other country aren't kept. So every visit opens on Day 8, 09:00, with the same past, and your work counts as a change made then. It marks Day 8, unless it's just the opening routes and cold rooms.

Of two tabs, the one with the latest change or undo is kept, even if that's the older tab and replaces the newer one's work.

If the browser won't keep a change, the page says so once. If what's kept can't be read, or the tools would refuse any of it, the page opens as a first visit and says so. That work stays in the browser until your next change, or until you start over. **Start over** asks, and then forgets it all.

### The screen

The map doesn't move as the words under it change. The twins' words are always whole, and their bars get thinner where those wrap. A depot's table has room for all six shops. Neither the books' line nor Undo takes room from the map: the line takes its room from the blanket, and from 940 to 1,040 pixels wide the tools drop their icons for Undo. The books cover the map while they're open, and have their own clock and speed buttons. They don't scroll sideways on a phone.

No note covers a building. A traced hour's note stays whole, on the map and off the zoom's buttons, and other notes leave a zoomed map with their place.

## Limits

- Beyond 120 gusts of heat, the most alike are merged, which can shift the edge of a thickly scribbled patch.
- With forced colors, the twins' stripes, the blanket's key and the books' chart are blank.
- On a phone that's held sideways, messages may cover part of the map until they go.

## What's proved

These are proved of the simulation, and those about crates hold in both countries.

- **Freshness never rises.** Each hour lowers every crate's freshness and adds one stripe to its record. Loading, sending, unloading and selling change no crate's freshness.
- **What a crate has lost is the sum of its recorded hours at their rates.** A warmer hour never costs less than a cooler one, and between 4° and 36°, seven degrees more always costs more.
- **A depot never sends a crate that's forecast to spoil before its first chance of a customer.** The forecast covers every hour of the trip and the wait, in the weather and the cold rooms as they are when the truck leaves.
- **The forecast comes true,** for as long as you leave those alone. No crate spoils on the way to a shop, each arrives with just the freshness that was forecast, and none spoils before its first chance of a customer. If you do change them, the forecast for the rest of the trip is worked out afresh.
- **A crate rides for all of its trip's hours,** and gets off where the trip ends, unless it spoils first. It only reaches a shop on a delivery, and never goes back a stage. A route takes from 1 to 36 hours, and no tool moves a crate or a truck.
- **The most worn go nearest.** A crate takes the shortest trip that it's forecast to survive along with its wait, unless that truck is full of crates that are at least as worn. It only stays behind if every such truck is. No delivery takes more crates than it has seats, and farms and shops take their most worn first.
- **Every crate ends up sold or counted as spoiled,** and only once. The crates picked always equal those on the way, plus those sold, plus those spoiled. None is still on the way after 250 hours, and none is sold spoiled.
- **Routes and cold rooms stay until you change them.** Opening or closing a route touches no other, and a new cold room joins the rest.
- **Only your changes make the two countries differ.** They always have the same clock and weather, and neither time nor your tools change the other's routes or cold rooms. A change marks its day, and time, heat and a refusal mark none. While no day is marked, they have the same crates, books and rows, even if Undo has taken marks away.
- **Undo gives back exactly the routes and cold rooms that you had,** in the same order, and touches no crate, truck, count or weather. It goes back through just your newest 20 changes. A visit begins with none, and then it does nothing.
- **An undo leaves the marks as the rule for slips says,** and no day loses its mark unless the undone change was all that marked it.
- **The books count everything once.** They have every crate that each country has picked, sold or spoiled since the comparison began, and no other. The places and the trucks add up to the totals, and so do the days, while there are fewer than 30. Both countries have the same sold plus turned away, and the same picked plus unpicked. The chart has each day since the comparison began, or else the newest 30.
- **Comparing never changes your country.** Each hour does to it just what it would with no other country. Compare from now empties the books and makes an exact copy of your country. Its only other effect is that undoing an earlier change will mark the day.
- **A later visit has a first visit's past.** Bringing your work back changes no crate, truck, count, row or weather.
- **The page only starts over once you've agreed.**
- **Each finished crate gets just one row,** no other crate gets one, and the newest 240 are kept.
- **Squeezing a stage's hours into seven stitches hides no break.** Each stitch is the warmest of the hours that it stands for, and every hour has a stitch in its stage that's at least as warm.
- **Pointing at a stitch picks that same hour,** of that row's crate, and doesn't change which crate you follow. The keyboard's cross traces the crate of the row that it's on, however long it has rested.

The proofs say nothing about a call that panics. That each crate's place or truck has a temperature for the hour is checked at run time, as are indexes and sums.

## What's only tested

Every proved rule relies on the first two of these.

- **The temperature that a crate is given** is checked hour by hour against a plain model, in country/audit.tests, while routes, cold rooms and heat are changed at random. The model shares the air's formula and the routes' shapes with the code, and those have their own tests, which include how many hours a line takes.
- **The page,** which turns your clicks and keys into changes and shows the results, is tested by mouse, finger and keyboard, and so is the example above. That covers what a tool is aimed at, when Undo's keys do nothing, where the cross is drawn, and that Enter follows its crate. A test can't open the browser's menu, so it sends the events that the page would get.
- **The rest of the trade** is tested, mostly by the same model. A depot has a truck for each route, with a seat for each crate that the shop ordered, and reports what it did. Trucks and yards stay within their limits, the timetable is kept, twins are picked together, and some crates are sold at all.
- **The books' details** are checked against a second model, in comparison.tests, with undos and fresh comparisons too. They include the place and the day of each entry, and the average life left. That model shares the trade's hour with the code, so the first checks who is turned away and what's left unpicked, sharing the customers' random numbers.
- **Keeping your work** is tested with reloads, two tabs, a browser that keeps nothing and work that can't be used. So is what Start over forgets, and that the other country begins with the opening routes and cold rooms.
- **Some smaller rules** have only tests. Taking back a cold room leaves the rest, new heat leaves the old, the needle rests as it should, and the blanket's verdict is right.
- **The rules for the screen,** and that nothing hides the ringed hour, are measured in a phone's window and a laptop's. The twins' words are measured at widths from 320 to 1,280 pixels.
- **All that's drawn and written** is read back, and the picture is searched for the land, buildings, roads, cold rooms, trucks, crates, heat, night, blanket and ring. The tests' GPU is drawn in software, and the page hasn't been seen on a real one.

## The code

It's all in site/src, and each file's tests are beside it. They share world_helpers.tests and page/helpers.tests.

| Where | What it has |
|-|-|
| rules/ | The proved rules about crates, in whole numbers. |
| country/ | The land, the weather, the trucks and the trade. Start at trade/hour.stet, and see trade/promises.stet for why its claims hold. |
| world.stet | The hours, and the motion between them. changes.stet is its other part, with the tools' changes and Undo. |
| blanket.stet, needle.stet | The rows, and which of them are shown and traced. |
| following.stet | The twins that are followed. |
| books.stet, comparison.stet | One country's books, and the other country. |
| history.stet | The changes that Undo goes back through. It tries each hour without the slips among them. |
| aim.stet, hand.stet | What each tool is aimed at, and what its stroke does. |
| works.stet | Your work as the browser keeps it. A route is kept as the line that was drawn, and saved/, at the project's top, records that layout. |
| picture/ | The drawing, which uses no images. Nearly everything on the map is a list of felt pieces for one shader. |
| app.stet, page/ | The views. page/presses.stet says how a press on the map begins and ends. |

The page uses Stet's look, icons, dialog, toasts, tabs, shortcuts, list_keys, data_table and gestures, and zoomable's rules and buttons. Stet has no chart, so that's plain markup. It leaves out these parts:

- The `Zoomable` view enlarges markup and takes drags for itself, but the canvas has to be redrawn sharply, and its drags belong to the tools.
- Tooltips attach to elements, so they can't point at a stitch on a canvas, and they would leave a finger nothing to read on the chart.
- extra/undo keeps its steps private, but each hour has to look at the earlier layouts, and the claims speak of them.
- `storage.slot` would keep two tabs the same, so the page uses `Storage`.
