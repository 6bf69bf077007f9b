# Stitching Down the Dune

A game in a web page. The wind is walking a dune toward a road, and you drive a crawler that plants a row of straw wherever it goes. Close small squares to hold the sand, call the storm, and watch a time lapse of what the dune did, or of what it would have done if left alone. There are three sites, of four to six storms each.

It's written in Stet, whose pages are experimental. It has only been tried in Chromium.

    stet run --watch    # serves it at http://127.0.0.1:8080, and needs Node 22.15 or later
    stet test           # the page's tests need Chromium, and --scripts adds the one in test/
    stet prove

## How to play

- **Drive** with the arrow keys or WASD, or click where to go, or drag a route. Escape stops, and Command lets go of every held key. A touch screen also gets a pad, whose buttons move one post for a tap, a key or a screen reader, and drive on under a finger.
- **Stitch a patch** to have the crawler drive for you, as the next section says.
- **Back up** after a wrong move, by the button or Backspace, as the section after that says.
- **Close cells.** A square of 1 m keeps off all of the wind, one of 2 m keeps off 90%, and one of 4 m only 35%. Any closed shape counts, by its area. The map's rim is no border.
- **Loose rows** are red, or grey once they're worn. They heap up sand that blows past, which can bury them, but the wind takes sand from beside them, drift and all, as it does from open ground. One that runs north to south drops 33% of the passing sand in its lee, and one that runs along the wind drops 2% on each side. Any row can be buried, or blown away if the sand goes from around it, and neither kind stands again until you replant it.
- **Worn rows** look dull in a cell's border, and grey where they're loose. A fresh row shows 300 mm, and it's worn once it's more than half buried (under 150 mm shows) or more than half of its root is bare (over 650 mm shows). It closes its cell until it's lost. Driving or sliding over it plants it afresh for one row of straw, while a sound row is free.
- **Steep sand** wears your grip away, and then you slide. Within a calm, only a cell of 4 m² or less gives it back. The slopes are marked near the crawler and on the way to the mouse, and M marks them everywhere.
- **There's no clock.** Each calm brings one load of straw, and what you don't use is kept.
- **After each storm** the crew clears the road. If there's more sand on it than they can haul, the season is lost. The less that reaches it in all, the more stars you get. You can always redo the latest calm, and the page asks before it gives up a season that you haven't won.

The season and your best stars are kept in the browser, which can lose the last minute of them if it's killed. A record outside 0 to 3 stars counts as none. A reload in a slide or a storm skips to its end. All tabs share the one season: each catches up with the others when you come back to it, or else in place of its next move. Any question that it has open then closes as if canceled, and for half a second the map and the pad ignore a press, which may have been meant for it.

## Screens and presses

- **The page never scrolls,** since a swipe on the map drives. Some of the panel always shows, and a swipe on it reaches the rest. It goes back to its top when marking, a storm or a calm begins or ends.
- **A sideways phone,** which is a touch screen at least 560 px wide and at most 540 high, has the whole map over the pad, and the panel beside them. From 640 by 280 up, the straw, the grip and the season's buttons need no swipe, and nor do the sizes, Cancel, Go and the preview while marking.
- **From 320 px wide,** every control fits the width.
- **Driving never shifts the map,** except where a narrow screen follows the crawler.
- **A question's yes** is at its left, and on a phone the question opens over the map. That keeps it clear of the button that asked, so two presses on one spot never answer it.
- **A double click or tap** on anything but the map doesn't reach the map: a press there is ignored within half a second and 40 px of it. The pad ignores one too, unless the first was on the pad. Each press of Back up counts.
- **After a graphics reset,** the picture is painted again as soon as the browser restores it.

## Stitching a patch

In a calm, and not in a slide, "Stitch a patch" or P stops the crawler and starts marking, which moves, spends and saves nothing. Escape or "Cancel" leaves.

- **Corners.** Pick two opposite posts by a drag, by two clicks or taps, or by the arrow keys and Enter. The arrows and the pad nudge the latest corner, and a third click or Enter begins another patch. While you mark, the whole map shows, with every slope.
- **Squares** are 1, 2, 3 or 4 m, and each marking begins at 2. They're ruled from the north-west post, and the narrower pieces at the east and south count too. One is done when every row of its border is sound, so marking old work mends it.
- **The job** is ordinary moves, and never slides. It takes the way to the patch that needs least straw, and beyond that plants only the borders of squares that it finishes. It ends when no other square can be finished by driving over sound rows to its border and once round it. The same season and patch always give the same job.
- **The preview** shows the way, the squares to be finished in blue and those left out in a dark tint, and gives the straw and the shelter. A square is left out for want of straw if the job would go on to finish it with more, and otherwise for want of grip.
- **While it runs,** "Finish now" jumps to its end. Escape, "Stop", steering or a press on the map stops it at its post, and that tap or press makes no move of its own, though a key that's held drives on. A reload keeps the moves that were made, and drops the rest. Unlike a route, it goes on behind How to play or Sites, and when the window loses the focus.
- Calling the storm, backing up, redoing the calm, beginning a season or catching up with another tab drops a preview or a job.

The ticket left two things open about getting there, which were settled like this:

- The way ends where it first touches the border of any square, so a crawler that's on one already spends nothing on it. If no square could be finished after the cheapest way, the job takes the cheapest after which one can. If there's none, it stays where it is.
- The way gets grip from any cell that its rows happen to close, but it doesn't set out to build footholds, so it can miss a way that only works because its own rows make one. To cross a face that's too steep for that, mark a patch over it.

## Backing up

"Back up" or Backspace takes back the latest move of this calm, and asks no question. Each further press takes back one more, as far as the start of the calm, and holding Backspace repeats.

- The crawler returns to the post that it came from, with the grip that it had there. A row that the move planted is pulled up and its straw comes back, while a sound row that it crossed stays.
- A move and the slide that it began go back together, even in the slide. A refused move doesn't count, a job's moves count one by one, and so do moves from before a reload.
- It calls off any route that's still to be driven.
- The button is disabled, and the key does nothing, when no move of this calm is left, and from the call for a storm until the next calm. Behind a dialog the key does nothing either.

The ticket left these open:

- If the move renewed a worn row, that row is back as it was, still worn. One that was buried or blown away is so again.
- Backing up also stops a job, ends marking, and lets go of a held arrow key. When there's no move to take back, Backspace does none of that.
- With Ctrl, Alt or Command, Backspace is left to the browser, as the other keys are.

## Limits

- A press more than half a second after a dialog closes is a new one, and acts on whatever is under it.
- If any stored record of stars isn't a whole number, all of them count as none.
- On an upright phone, a tap just under the pad can go to the pad. While marking at 390 by 800, that has been seen at (34, 0) to (37, 0), and at (35, 1). The pad can nudge a corner there.

## The rules, and what's proved

These are proved for every input, apart from those that would make the code panic, as by overflowing a 64-bit number. It's not proved that the code never panics or always ends. Nothing is proved about the page, so its controls, its gauges, saving and reloading are only tested. The compiler does check that every question is asked through one function, but that this closes it when a tab catches up is only tested.

A *plot* is one square metre of the map, and *posts* are its corners. A storm is made of *gusts*, each of which crosses the map in *lanes* a metre wide.

**Sand moves in whole litres, and is all accounted for.**

- What lies on the map is always what it began with, plus what blew in, less what blew out and what was hauled away. No depth is ever negative, and no sand moves in a calm.
- However it slants, a gust books exactly the storm's supply for each lane of wind that crosses the map. Slumping books nothing.
- The crew takes all the sand on the road and no other, and books just that.

**A cell shelters its ground only while its border is closed and unburied.**

- After every row that's planted, every gust and every clearing of the road, each stretch of each cell's border has a row whose top is above the sand. The sand along a row is the mean of the two plots beside it, rounded down, or on the rim that of the one plot.
- No closed border is missed, a cell's area is the count of its plots, and open ground has no shelter.
- Off the road, no row lessens the wind's power to lift sand except by closing a cell. The same air lifts as much from a plot with loose rows around it as with none, drift and all, so they can add only sand that was already blowing past. A drift is part of the ground, and has a lee as any dune does.
- The road and loose rows also catch passing sand. The wind can take it back from beside a loose row, but not from the road.
- A gust blows and then slumps the sand under the cells that were closed as it began. So a row that a gust buries counts until that gust ends.
- A gust buries a row exactly when it leaves the sand at the row's top or higher, and blows it away exactly when it leaves the sand more than a metre below its top. Neither stands again unless it's replanted. No storm and no clearing adds a row or raises one.

**Smaller cells protect at least as well as larger ones, while their borders stand.** That promises nothing once a row is lost. It's proved for one plot in one gust, if all else is equal:

- A smaller cell's shelter is never less.
- The wind crosses each plot once, and takes or leaves sand by that plot's own shelter. Over the same sand and loose rows, it leaves at least as much on a plot that's in a smaller cell, if it has met the same shelter on its way there. That leaves out most of a cell's plots, since the wind crosses others of the same cell first.
- Whatever lies upwind, the wind takes nothing from a 1 m square, though sand can still slump out of one. For larger cells there's only a ceiling on what it takes, which falls with their shelter. That ceiling is loose: a 2 m square could lose as much as bare ground usually does, and still be under it.
- Sand slumps only off a plot that stands steeper than its own shelter holds, and a smaller cell holds at least as steep. If any plot is too steep, some sand slumps.

The proof stops there. The wind and the slumping are each compared alone, and nothing is proved about which size keeps more on a whole patch or over a whole storm.

**The crawler plants wherever it goes, and small cells are its only firm footing.**

- Each move, driven or slid, goes one post and leaves a sound row, which shows from 150 to 650 mm. It plants there, for one row of straw, exactly when the row was missing or worn, and it touches no other row.
- A sound row would still stand if the sand along it rose or fell by 100 mm.
- In a calm, a move is refused only in a slide, when it would leave the map or come within a metre of the road, or when it needs straw and there's none.
- A post is firm exactly when it touches a cell of 4 m² or less. There the crawler gets all 5 points of grip back, and doesn't slide.
- Anywhere else only the slope counts. A move takes one point from 340 mm in a metre, and two from 560, and the crawler slides exactly when it hasn't that many. Unless you take moves back, only firm footing or a new calm gives grip back.
- Each step of a slide, including the last, goes downhill, to the lowest post that the crawler can reach. A slide ends exactly when it gets to firm or gentle ground, or can reach no lower post. A slide needs straw as a drive does, so a crawler with none stops sliding where it would have to plant, even on a sheer face. No slide outlasts its calm.

**A job does what its preview said, and never slides.**

- Each plot between a patch's corners is in exactly one of its squares, and no other plot is in any. No square is wider than the chosen size, and only those at the east and south are narrower.
- If a job's moves are driven by hand, none is refused and none starts a slide. That's checked on every call: the real crawler rehearses them for each preview, which panics if it can't. That it always can is only tested.
- The straw needed, the straw left and the sheltered area are those of the season that the moves leave. The straw for getting there is what the way that's shown takes, and that way is the start of the moves.
- The squares that are done already are just those that are done now, and those to be finished are just the others that are done after the moves. Finding a square's border, adding up the sheltered area and the reason for leaving a square out are only tested.
- Making the rest of the moves at once, as "Finish now" does, leaves the season that driving them by hand would.

Nothing is proved about which moves a job chooses or where its way ends, so one with no moves would meet these claims. Those choices are only tested.

**Backing up undoes a move exactly, and stays within the calm.**

- After a move and any number of steps of its slide, backing up leaves the season and its log just as they were before that move: the straw, the grip, the post, and every row and cell. A refused move changes nothing, so it doesn't count.
- There are just as many moves to take back as this calm has logged, and none from the call for a storm until the next calm. With none, backing up changes nothing.
- It never moves sand, takes back a storm or a clearing, or replays a storm.

**The road closes exactly when a storm leaves more on it than the crew can haul.** A storm is 120 gusts of the site's next wind, after which each plot of the road's three columns is counted once. Nobody wins without weathering every storm, and the stars follow from the total.

The claims about a gust use a model of it, in site/src/rules/gust.stet, which shares the code's figures for the wind. Those figures, the angle of repose and the table of shelter by area are only tested.

## What's only tested

- Over each site's first two storms, at 18 patches of 4 by 4, smaller squares never lose more sand than larger ones, for as long as neither has lost a row. In one gust on the fresh dune, nor does any one of their plots. Once rows are lost it can go the other way, as it does at one patch of The Crescent.
- Over a whole season, a site that's covered in squares of 1, 2, 3, 4 or 6 m lets less reach the road the smaller they are.
- In each site's first storm, a square of 1 or 2 m that stays closed keeps more sand than it would with any one row left out, on ground that would lose sand if it were bare. That's tried along every third line of the map. A gap can still catch more where sand settles anyway, where the storm breaks the square, or in a larger square.
- Dunes walk and grow a steep lee face, and loose rows pile up ridges and are buried.
- The cells match a plain flood fill.
- Simple players that drive the real crawler earn three stars at every site, and doing nothing or planting loose lines loses at every site. Lines a metre apart that are laid beside the road, and mended in every calm, lose too.
- Jobs match a slow model that drives the real crawler, at 192 random patches in the sites' first two calms. No cheaper way over the footing that's there already would let a square be finished, no row beyond the way is wasted, and a job ends only when no square is left that it could go round.
- Patches alone earn three stars at every site.
- A saved log replays to the very same season. One that's saved in a slide or a storm replays to the end of it, and a storm that's called in a slide comes out as if the slide had ended first. One from older rules still opens, and costs no stars.
- Among any moves, slides and storms, backing up leaves the season that a log without those moves replays to.
- No tab saves over a season that it hasn't shown, and no single press but Back up loses a move of a season that isn't won.
- Every question closes when its tab catches up with another, and its yes is clear of the button that asked, on 16 screens.
- A double press on a button that goes away does what a single one does, by mouse and on two phones.
- On samples of screens from 320 by 280 up: the controls are in view or a swipe away, they fit the width, and driving leaves the map in place. Touch is emulated, and no real phone has been tried.
- The picture comes back when Chromium's graphics process is restarted in a calm, while marking, in a storm, at a report or in the time lapse.
- The time lapse's untouched land meets the same storms as yours.
- The page: keys, pointer and touch, the gauges and the sand's account, the reports, the time lapse, saving, marking a patch, running and stopping its job, backing up, and a few pixels of the ground, the straw, the crawler, the slope markers, the preview and the dashed outline.

Speed has only been measured by hand, late in a season at The Long Wall. The preview of the whole map in 1 m squares took at most 0.35 s. Backing up took at most 0.02 s, or 0.08 s with the redrawing of some 900 rows and no GPU. The scenery and the route's line have only been looked at. The sounds run in the tests, but nobody has listened to them.

## The code

- site/src/rules/ has the rules and their claims, and knows nothing of the page. Begin with sand.stet, cells.stet and land.stet. For patches, planner.stet searches a quick draft of the calm, and job.stet rehearses what it finds.
- site/src/picture/ draws on the canvases. The ground is painted pixel by pixel, as Wasm.
- The rest of site/src/ is the state, the controls and the views.

Backing up cuts the last move off the log, and puts back the land and the crawler from a bookmark that diary.stet keeps for each move of the calm. Bookmarks aren't saved, since a replay makes them again.

A save is a log of moves, so a change to the rules or to a site changes where a saved season stands. It still opens, without any moves that can't be made now, and the best stars are kept. Such a change may also call for new moves in site/src/winning.tests, and new patches in site/src/rules/site.tests.

The page uses Stet's look, dialogs and icons. It leaves out widgets/shortcuts, because driving needs keys that are held and let go, and extra/zoomable, because a drag here draws a route or a patch, and can't also pan.
