# Stitching Down the Dune

This is a game in a web page. The wind is walking a dune toward a road, and your job is to keep the road open. You drive a crawler that plants a row of straw wherever it goes. Rows that close a small square hold the sand, while loose rows are only buried.

There are three sites. A season at one has four to six storms, and you work in the calm before each. You win if the road stays open through them all, and the less sand reaches it, the more stars you get.

## Start it

You need Stet, and Node 22.15 or later. Run this in the project's folder, and open http://127.0.0.1:8080.

    stet run --watch

## Play a first calm and storm

The game opens at The Crescent, with the road to the east and 180 rows of straw. There's no clock.

1. Tap the left arrow key twice, and then up, right and down twice each. Each tap drives one metre. The rows are red while they're loose, and turn gold when the square closes. You now have 172 rows, and 4 m² sheltered in 1 cell.
2. Press "Bring on the storm". When it has passed, the panel says, "It left 600 L on the road, which the crew can clear. You had 1 cell before it, and have 1 now." The sand's account reads, "254,324 L at the start + 2,640 blown in − 4,415 blown out − 0 hauled away = 252,549 L of sand on the map".
3. Press "Time lapse" to watch the dune walk. "If left alone" shows what it would have done without you.
4. Press "Clear the road". The next calm brings another load of straw, so you have 352 rows.

One square won't save the road. To cover the dune's sunny slope, press "Stitch a patch", drag out a rectangle and press "Go". If you go wrong, use "Back up" or "Redo the calm".

You can also play that calm and storm without a browser. Each letter is a heading, and `!` calls the storm.

    $ stet eval site/src/rules/diary.stet 'replay(:crescent, "wwnneess!").season.reports'
    replay(:crescent, "wwnneess!").season.reports => [Report { on_road: 600, cells_before: 1, cells_after: 1 }]

## What's proved, and what's only tested

Stet's prover checks the core rules for every input: the sand's account, when a cell shelters its ground, the crawler's moves and slides, a patch's preview, backing up, and who wins. That smaller cells protect at least as well as larger ones is proved only for one plot in one gust, and is tested over whole storms.

How the dunes behave, whether the sites can be won and which moves stitch a patch are only tested. So is the whole page, with its controls, gauges, pictures and saving. The proofs say nothing about an input that makes the code panic, as by overflowing a 64-bit number, and it's not proved that the code never panics or always ends.

    stet prove            # checks the proofs
    stet test --scripts   # runs the tests, which need Chromium

The rest of this file is the fine print.

## The rules

The rules that are listed in this section are proved. The words after each list say what isn't.

A *plot* is one square metre of the map, and *posts* are its corners. A *cell* is ground of any shape that rows close in, and the map's rim is no border. A row is *sound* while it shows from 150 to 650 mm, and otherwise it's *worn*. A storm is made of *gusts*, which cross the map in *lanes* a metre wide.

### Sand

- Sand moves in whole litres, and never in a calm. What lies on the map is what it began with, plus what blew in, less what blew out and what was hauled away. No depth is negative.
- A gust books exactly the storm's supply for each lane that crosses the map, and slumping books nothing.
- The crew takes all the sand on the road and no other, and books just that.

The claims about a gust use a model, gust.stet, which shares the code's figures for the wind. Those figures and the angle of repose are only tested, as is that dunes walk and grow a steep lee face.

### Rows and cells

- Each stretch of a cell's border has a row, sound or worn, whose top is above the sand. The sand along a row is the mean of the plots beside it, rounded down.
- No closed border is missed, a cell's area is the count of its plots, and open ground has no shelter.
- The road and loose rows catch passing sand, and the wind can't take it back from the road. Loose rows never lessen what the wind lifts, though their drift has a lee as any dune does.
- A gust blows and then slumps the sand under the cells that were closed as it began.
- A gust buries a row exactly when it leaves the sand at the row's top or higher, and blows it away exactly when it leaves the sand more than a metre below that. Only planting adds, raises or restores a row.
- A fresh row shows 300 mm, and any sound row would still stand if its sand rose or fell by 100 mm.

The figures are only tested. A square of 1 m keeps off all of the wind, one of 2 m keeps off 90%, and one of 4 m only 35%. A loose row that runs north to south drops 33% of the passing sand in its lee, and one along the wind drops 2% on each side. Tests also sample each site's first storm, where a square of 1 or 2 m keeps more sand closed than with a gap. A gap can catch more where sand settles anyway, where the storm breaks the square, or in a larger one.

### Smaller cells

These hold for one plot in one gust, if all else is equal.

- A smaller cell's shelter is never less.
- The wind leaves at least as much on a plot that's in a smaller cell, if it has met the same shelter on its way there. That leaves out most of a cell's plots, since the wind crosses others of the same cell first.
- The wind takes nothing from a 1 m square, though sand can slump out of one. For larger cells there's only a loose ceiling on what it takes, which falls with their shelter.
- Sand slumps only off a plot that's steeper than its shelter holds, and a smaller cell holds at least as steep. If any plot is too steep, some sand slumps.

The wind and the slumping together are only tested. At 18 patches of each site, over two storms, smaller squares never lose more sand until a row is lost. After that it can go the other way. Over a season, a site that's covered in smaller squares lets less reach the road.

### The crawler

- Each move, driven or slid, goes one post and leaves a sound row. It plants there, for one row of straw, exactly when the row was missing or worn, and it touches no other row.
- In a calm, a move is refused only in a slide, when it would leave the map or come within a metre of the road, or when it needs straw and there's none.
- A post is firm exactly when it touches a cell of 4 m² or less. There the crawler gets all 5 points of grip back, and doesn't slide.
- Anywhere else, a move takes one point on a slope of 340 mm in a metre, and two from 560, and the crawler slides exactly when it hasn't that many. Unless you back up, only a firm post or a new calm gives grip back.
- Each step of a slide goes down to the lowest post that the crawler can reach. It ends exactly on firm or gentle ground, or where it can reach no lower post, as when it has no straw to plant with. No slide outlasts its calm.

It's only tested that a storm that's called in a slide comes out as if the slide had ended first.

### Winning

- Each calm brings one load of straw, and what you don't use is kept.
- A storm is 120 gusts of the site's next wind. The road closes, and the season is lost, exactly when a storm leaves more on its three columns than the crew can haul.
- Nobody wins without weathering every storm, and the stars follow from the total that reached the road.

It's only tested that simple players earn three stars at every site, by driving or by patches alone, and that doing nothing or planting loose lines loses.

### Stitching a patch

A *job* is the run of ordinary moves that stitches a patch, and its *way* is the part that gets there. A square is *done* when every row of its border is sound, so marking old work mends it.

- Each plot of a patch is in exactly one of its squares, and no other plot is in any. Squares have the chosen size, but for narrower ones at the east and south.
- The preview's straw and sheltered area are those that the job's moves leave, and its straw for getting there is what its way takes.
- It calls a square done already, or to be finished, exactly when it's done now, or only after the job.
- "Finish now" leaves the season that driving the rest by hand would.

A job is never refused a move, and never slides. That's checked on every call, since each preview rehearses it with the real crawler, and panics if that fails.

Finding a square's border and adding up the sheltered area are only tested. So is the choice of moves, since a job with none would meet the claims above. That choice is the same for the same season and patch. The way is the cheapest in straw after which a square can be finished, and with none the crawler stays put. It ends where it first touches any square's border. It gets grip from cells that it happens to close, but doesn't set out to build footholds, so mark a patch over a face that's too steep for it. After the way, the job plants only the borders of squares that it finishes, until it can't get to another over sound rows and go once round it. A square is left out for want of straw if more would finish it, and otherwise for want of grip.

### Backing up

- Backing up takes back a move with any slide that it began, and leaves the season and its log just as they were. So a worn or lost row that the move renewed is worn or lost again.
- Each move of this calm can be taken back, and a refused one doesn't count. There are none to take back from the call for a storm until the next calm.
- It never moves sand, takes back a storm or a clearing, or replays a storm.

It's only tested that a job's moves, and those from before a reload, count one by one.

## The page

None of this is proved, though the compiler checks that every question is asked through one function.

### Driving

- You drive with the arrow keys or WASD, by a click, or by dragging a route. Escape stops, and Command lets go of every held key. A key with Ctrl, Alt or Command is left to the browser.
- A touch screen also gets a pad, whose buttons move one post for a tap, a key or a screen reader, and drive on under a finger.
- Slopes are marked near the crawler and on the way to the mouse, and M marks them everywhere. Worn rows look dull in a border, and grey where they're loose.
- Backspace backs up, and repeats if it's held. Backing up asks no question, calls off a route and lets go of a held arrow key. With no move to take back, or behind a dialog, it does nothing at all.
- You can always redo the latest calm. The page asks before it gives up a season that you haven't won, so until then no single press but Back up loses a move.

### Marking a patch

- In a calm, and not in a slide, "Stitch a patch" or P stops the crawler and shows the whole map with every slope. Marking moves, spends and saves nothing, and Escape or "Cancel" leaves it.
- You pick two opposite corners by a drag, two clicks or taps, or the arrow keys and Enter. The arrows and the pad nudge the latest corner, and a third click or Enter begins another patch.
- Squares are 1, 2, 3 or 4 m, and each marking begins at 2. The preview shows the way, the squares to be finished in blue, and those left out in a dark tint.
- Escape, "Stop", steering or a press on the map stops a job without a move of its own, though a held key drives on. Unlike a route, a job goes on behind How to play or Sites, and when the window loses the focus.
- Calling the storm, backing up, redoing the calm, beginning a season or catching up with another tab ends marking or a job.

### Saving

- The season and your best stars are kept in the browser. A record outside 0 to 3 stars counts as none.
- A reload skips to the end of a slide or a storm, and drops the rest of a job.
- A save from older rules still opens, without any moves that can't be made now, and costs no stars.
- All tabs share one season. A tab catches up with the others when you come back to it, or else in place of its next move, so it never saves over their work. Any open question then closes as if canceled, and the map and the pad ignore presses for half a second.

### Screens and presses

- The page never scrolls, since a swipe on the map drives. Some of the panel always shows, and a swipe on it reaches the rest. It goes back to its top when marking, a storm or a calm begins or ends.
- On a sideways phone, which is a touch screen at least 560 px wide and at most 540 high, the whole map is over the pad, and the panel is beside them. From 640 by 280 up, the straw, the grip, the season's buttons and all that marking needs show without a swipe.
- From 320 px wide, every control fits the width. Driving never shifts the map, except where a narrow screen follows the crawler.
- A question's yes is at its left, and on a phone the question opens over the map, so two presses on one spot never answer it.
- The map ignores a press within half a second and 40 px of one on anything else. So does the pad, unless the first was on the pad. Each press of Back up counts.
- After a graphics reset, the picture is painted again as soon as the browser restores it.

## Limits

- A press more than half a second after a dialog closes is a new one, and acts on whatever is under it.
- If any stored record of stars isn't a whole number, all of them count as none.
- On an upright phone, a tap just under the pad can go to the pad. While marking at 390 by 800, that has been seen at (34, 0) to (37, 0), and at (35, 1). The pad can nudge a corner there.
- A browser that's killed can lose the last minute of play.
- Stet's pages are experimental, and this one has only been tried in Chromium. Its layout is tested on samples of screens from 320 by 280 up, with emulated touch, and never on a real phone.
- The tests read only a few pixels of the picture, and none of the scenery or the route's line. Nobody has listened to the sounds.
- Speed has only been measured by hand, late in a season at The Long Wall and with no GPU. A preview of the whole map in 1 m squares took at most 0.35 s, and backing up took about 0.1 s with its redrawing.

## The code

- site/src/rules/ has the rules and their claims, and knows nothing of the page. Begin with sand.stet, cells.stet and land.stet. For patches, planner.stet searches a quick draft of the calm, and job.stet rehearses what it finds. A save is the log of moves that diary.stet keeps, so a change to the rules or to a site changes where a saved season stands.
- site/src/picture/ draws on the canvases. The ground is painted pixel by pixel, as Wasm.
- The rest of site/src/ has the state, the controls and the views. Begin with game.stet. A view's style sheet lies beside it, but the sideways phone's whole layout is in site/sideways.css.

The page uses Stet's look, dialogs and icons. It leaves out widgets/shortcuts, because driving needs keys that are held and let go, and extra/zoomable, because a drag here draws a route or a patch, and can't also pan.

### The tests

Most tests are in a .tests file beside the code that they try. The page's tests of layout, of other tabs, of double presses and of backing up are in layout.tests, tabs.tests, presses.tests and backing.tests. These files hold the helpers:

| File | What it helps with |
|-|-|
| site/src/pilot.tests | It opens the page, works it by keys and buttons, and reads it. |
| site/src/aim.tests | It finds a spot of the map on the screen, and presses it or reads its color. |
| site/src/saves.tests | It writes and reads what the browser keeps. |
| site/src/logs.tests | It has the logs of a win, a busy calm and an old save. |
| site/src/rules/shapes.tests | It makes lines, boxes and patches. |
| site/src/rules/trials.tests | It makes land, plants it directly and blows storms over it. |
| site/src/rules/players.tests | It has simple players that drive the real crawler. A change to the rules may call for new `winning_patches` there. |

The spec functions and the slow models are kept apart from the code that they check, however alike they look, so that one slip can't change both.

test/graphics_reset.mjs restarts Chromium's graphics process under the built page, in a calm, while marking, in a storm, at a report and in the time lapse. **It starts Chromium with its sandbox off,** and runs only if you pass `--scripts`.
