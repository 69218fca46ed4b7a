# Berries Remember the Heat

A quilted island, drawn in the browser by WebGPU, where berries go from farms to depots to shops. Each hour adds a stripe to every crate, in the color of the temperature that it met, and a warmer hour uses more of its life. Depots send their most worn crates to the nearest shops. When a crate is sold or spoils, its stripes are knitted into a blanket, whose columns show where the chill was broken.

- **Sweep a heat wave** over the country. One also comes by itself every six days.
- **Draw routes** by hand. The line that you draw sets the journey time. Hills are slow but cool, and the sea takes a ferry.
- **Place cold rooms,** at a yard or by a road, where trucks take on ice. You have eight.
- **Follow two crates** that were picked together, and read what each depot last sent where.
- **Point at the blanket** to trace a crate's hours over the map.

Press `?` for the rest.

    stet run      # serves it at http://127.0.0.1:8080
    stet test     # runs the tests, some of them in Chromium
    stet prove    # proves the claims

## The rules

These are **proved**, of the code in site/src/rules, which alone can change a crate or the counts.

- **Freshness never rises.** Each hour lowers every crate's freshness and adds one stripe to its record. Moving, sending and selling change no crate's freshness.
- **What a crate has lost is the sum of its recorded hours at their rates,** and a warmer hour never costs less than a cooler one.
- **A depot never sends a crate on a trip that it's forecast not to survive.** This is proved of the forecast that the depot is given. Making that forecast is only tested.
- **The most worn go nearest.** A crate takes the shortest trip that it's forecast to survive, unless that truck is full of crates that are at least as worn. It only stays behind if every such truck is. No truck gets more crates than it offers seats for.
- **Every crate ends up sold or counted as spoiled.** The crates picked always equal those on the way, plus those sold, plus those spoiled. None is still on the way after 250 hours, and none is sold spoiled.
- **Squeezing a stage's hours into seven stitches hides no break.** Each stitch is a real hour, and the warmest band always shows. Sorting the hours into stages is only tested.

These are **only tested**.

- Left alone, every crate reaches its shop with just the freshness that was forecast. If you change the weather or the cold rooms while a truck is out, its crates can still spoil on the road.
- Each crate is given the right temperature for where it is, from the weather, the ice and the cold rooms.
- Whatever is done to the routes, the cold rooms and the weather, each crate is counted just once, and trucks and yards stay within their limits.
- All that's drawn and written. The page's tests open it with a GPU, and look in the picture for the land, buildings, roads, cold rooms, trucks, crates, heat, night and blanket. That GPU is drawn in software, and the page hasn't been seen on a real one.

## What the brief left open

- There are seven bands of temperature, and an hour uses from 0.4% to 7.5% of a crate's life. A crate's last hour is charged in full, so the sum stays exact, and the page shows 0%.
- To survive a trip is to arrive with any life at all, so a crate may still spoil on the shelf. One that would survive no trip stays at its depot.
- "Nearest" is by journey time, among the shops that have ordered. A worn crate takes a longer, colder road if the short one would kill it.
- Routes join a farm to a depot, or a depot to a shop. A truck finishes its trip even if its route is unpicked.
- A crate that spoils before it's delivered gets a row too, since it has the most to tell.
- Nothing is saved. Each visit starts on the same morning.

## The code

It's all in site/src. rules/ has the proved rules, in whole numbers. country/ has the land, the weather and the trade's timetable. world.stet and hand.stet add the motion between hours, and the tools. picture/ draws, with no images: nearly everything on the map is a list of felt pieces for one shader. page/ has the views.

The page uses Stet's look, icons, dialog, toasts, tabs, shortcuts, data_table and gestures, and zoomable's rules and buttons. It leaves out the `Zoomable` view, which enlarges markup and takes drags for itself, since the canvas has to be redrawn sharply and its drags belong to the tools. It leaves out tooltips, which attach to elements and so can't point at a stitch on a canvas.
