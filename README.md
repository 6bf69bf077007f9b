# Stitching Down the Dune

A game in a web page. The wind is walking a dune toward a road, and you drive a crawler that plants a row of straw wherever it goes. Close small squares to hold the sand, call the storm, and watch a time lapse of what the dune did, or of what it would have done if left alone. There are three sites, of four to six storms each.

It's written in Stet, whose pages are experimental. It has only been tried in Chromium.

    stet run --watch    # serves it at http://127.0.0.1:8080, and needs Node 22.15 or later
    stet test           # the page's tests need Chromium
    stet prove

## How to play

- **Drive** with the arrow keys or WASD, or click where to go, or drag a route. Escape stops. A touch screen also gets a pad.
- **Close cells.** A square of 1 m keeps off all of the wind, one of 2 m keeps off 90%, and one of 4 m only 35%. Any closed shape counts, by its area. The map's rim is no border.
- **Loose rows** are red. They heap up the sand that blows past until it buries them. Any row can be buried, or blown away if the sand goes from around it, and neither kind stands again.
- **Steep sand** wears your grip away, and then you slide. Within a calm, only a cell of 4 m² or less gives it back.
- **There's no clock.** Each calm brings one load of straw, and what you don't use is kept. Driving over a row is free unless it's more than half buried, when it's planted afresh.
- **After each storm** the crew clears the road. If there's more sand on it than they can haul, the season is lost. The less that reaches it in all, the more stars you get. You can always redo the latest calm.

The season and your best stars are kept in the browser. A reload in a storm skips to the storm's end, and if two tabs are open, the one that was played last is kept.

## The rules, and what's proved

These are proved for every input, apart from those that would make the code panic, as by overflowing a 64-bit number. It's not proved that the code never panics or always ends.

**Sand moves in whole litres, and is all accounted for.** What lies on the map is always what it began with, plus what blew in, less what blew out and what was hauled away. No depth is ever negative, and the crew takes only the sand on the road. The page shows this account as you play.

**A cell shelters its ground only while its border is closed and unburied.** After every row that's planted, every gust and every clearing of the road, each stretch of each cell's border has a row whose top is above the sand. No closed border is missed, a cell's area is the count of its plots, and open ground has no shelter. The wind takes nothing from a fully sheltered plot, though its sand can still slump down a steep enough edge. How deep the sand is along a row, and that the wind and the slumping use each plot's own shelter otherwise, are only tested.

**Smaller cells always protect at least as well as larger ones.** A smaller cell's shelter is never less. With the same air over a plot, a gust leaves at least as much sand on it, and it can stand at least as steep. This is about one plot in one gust. Over a whole storm, a smaller cell also catches more sand, so where a lot is blowing it may be buried sooner.

**The crawler plants wherever it goes.** Each move, driven or slid, goes one post, leaves a standing row, and costs one row of straw if it had to plant and none otherwise. A move only gives grip back at a cell of 4 m² or less, where the crawler never slides. Each step of a slide goes downhill. Which slopes start a slide is only tested.

**The road closes exactly when a storm leaves more on it than the crew can haul,** and nobody wins without weathering every storm. Adding up the sand on the road is only tested.

## What's only tested

- Dunes walk and grow a steep lee face, and loose rows pile up ridges and are buried.
- The cells match a plain flood fill.
- Simple players that drive the real crawler earn three stars at every site, and doing nothing or planting loose lines loses at every site.
- A saved log replays to the very same season.
- The page: keys, pointer and touch, the gauges, the reports, the time lapse, saving, and a few pixels of the ground, the straw, the crawler, the slope markers and the dashed outline.

The scenery and the route's line have only been looked at. The sounds run in the tests, but nobody has listened to them.

## The code

- site/src/rules/ has the rules and their claims, and knows nothing of the page. Begin with sand.stet, cells.stet and land.stet.
- site/src/picture/ draws on the canvases. The ground is painted pixel by pixel, as Wasm.
- The rest of site/src/ is the state, the controls and the views.

A save is a log of moves, so a change to the rules or to a site changes where a saved season stands. It also calls for new moves in site/src/winning.tests.

The page uses Stet's look, dialogs and icons. It leaves out widgets/shortcuts, because driving needs keys that are held and let go, and extra/zoomable, because a drag here draws a route and can't also pan.
