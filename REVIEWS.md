# Reviews

## 2027-01-09, at 4fccb0b

One small bug was found, in the layout. No wrong answer, lost move or panic was.

### Bug: on a narrow phone, Go is off the screen while marking

- **Input.** On a touch screen 320 px wide, in a fresh season at The Crescent, tap "Stitch a patch" and two corners.
- **Right answer.** Go is in view and the page doesn't scroll sideways, since the advice says "Press Go" and a touch screen has no other way to start the job. The rest of the panel fits that width.
- **What it did.** The page grew to 370 px, with Go at 321 to 370 px, so none of it showed. Only swiping the panel sideways finds it. At 360 px the page scrolls by 10 px, which clips Go. At 375 and 390 px it's whole.

### For the owner to decide

- **On a nearly full map, Back up is at its limit of 0.1 s.** At The Long Wall, face three storms without driving. Stitch (18, 0) to (30, 22) in 1 m squares in each later calm, and then the whole map in the last, which leaves 1,372 rows standing. Presses that pulled up a row took 84 to 104 ms with the redrawing, and 4 of 19 took 100 ms or more. That was with no GPU, so a phone may differ either way. A held Backspace kept up.
- **Smaller squares can do worse within the very first storm, once one of their rows is lost.** README.md allows it, but SPEC.md says "always", and How to play gives no warning. At The Long Wall, stitch (18, 6) to (20, 8) and call the storm: the patch loses 65 L in 1 m squares, and gains 245 L as one 2 m square, though the two jobs also get there by different ways. With the rows laid directly, it happens at 3 of the sites' 2,268 patches of 2 by 2, such as (11, 5) at Three Sisters, which loses 83 L against a gain of 63 L.

### What was tried

- **The built page, in Chromium.** Back up in a slide, in a storm, at a report, behind one and two dialogs, through a whole job, and with a log of 20,000 moves. Two windows that drove, backed up, redid a calm and ran a job against each other. Full storage, which warns. Six sizes of phone screen.
- **Some 2,600 random actions** by key, mouse and touch. After every 30, a reload showed the same gauges, account and picture of the straw.
- **120 random seasons, through the rules,** with 4,836 previews. None panicked, backing up restored each move and each whole job exactly, and every log replayed to the same season.
- **Cell sizes,** at patches of 2 by 2 and 4 by 4 all over each site, in each of its first four storms. While every row stood, smaller squares never lost more. Of the squares of 3, 4 and 6 m that were tried with a gap, none lost over 3 L less than when closed.
- **Not tried:** other browsers, a real phone, a killed browser, and listening to the sound.

## 2027-01-09, a second look, at 9fada64

Three bugs were found, all in the page. No wrong figure or panic was, and no fault in the rules.

### Bug: on a phone held sideways, the controls are off the screen, and swiping to them drives the crawler

- **Input.** On a touch screen that shows 800 by 280 px, open a fresh season at The Crescent. Swipe up from (320, 238) to (320, 84), to look for the controls.
- **Right answer.** The panel is in view, or an ordinary swipe brings it there for no straw. A touch screen has no other way to call a storm, back up or read a gauge.
- **What it did.** The map fills the screen, with no sign of a panel, which begins at 304 px. The page didn't scroll, and the crawler drove to (18, 17) for 14 rows. Swipes from the title, the sky and the middle of the pad spent 13 or 14 rows too. One from a header button scrolled by 23 px.
- **It comes back while marking.** With the panel scrolled into view, "Stitch a patch" scrolls it away again, with the preview and Go. The same swipe then replaces the marked patch, and only one beside the map scrolls.
- At 844 by 340, a strip of 36 px at the bottom does scroll, but a swipe from just above it spent 34 rows.

### Bug: after the browser's graphics reset, the dune and the road stay invisible

- **Input.** At The Crescent, close a square, and then restart Chromium's GPU process, as a driver's reset would. This used `Browser.crashGpuProcess` in the DevTools protocol.
- **Right answer.** The picture comes back once the browser has restored the canvases, which it did. The player steers by it.
- **What it did.** The dune, the road and all the straw vanished, and left the crawler on a flat, empty plain. They were still gone after 20 s. Planting a row brought back the straw, but the ground stayed blank until a storm was called. The season wasn't harmed.

### Bug: a double click on a dialog's button also drives the crawler

- **Input.** With a mouse at 1280 by 800, in a fresh season at The Crescent, drive west three times. Press "Redo the calm", and double-click "Go back", with 0.15 s between the clicks.
- **Right answer.** The crawler is at (10, 11) with 180 rows, as the dialog promised. Both clicks were meant for the button, and the page does withstand a double click on "Clear the road".
- **What it did.** The crawler set off over the dune and slid, to (27, 11) with 163 rows, and that was saved. Back up returns the straw. A double click on Three Sisters' "Start" in a fresh season likewise spent 13 rows, and one on "Cancel" in "Face the storm now?" spent 23. A double tap on "Go back" did the same at 820 by 1100, but not at 390 by 750.

### For the owner to decide

- **Two slow taps on one spot can erase a season.** On a touch screen of 844 by 340 or 820 by 1100, "Give it up" opens partly over The Long Wall's "Start". Two taps there, 0.5 s or more apart, gave up the season, which nothing brings back. Quicker taps are ignored.
- **A killed browser can lose a whole job.** README.md allows for the last minute. Killed 8 s after a job of 64 moves, the browser came back with none of them, and with no notice. After 65 s it had them all, and an ordinary close lost nothing.
- **A question outlives the calm that it asked about.** Leave "Redo the calm" asking in one tab. In another, call the storm and plant in the next calm. Back in the first, "Go back" pulls up that later calm's rows, which it has only shown behind the dialog.

### What was tried

- **The built page, in Chromium,** served from a subfolder. Double clicks and taps on the panel's and dialogs' buttons at six sizes, seven sideways phone screens, Enter held at each kind of report, and keys behind a dialog in a job and while marking. Leaving the page in a storm and coming back. The time lapse's last frame at each site, with and without "If left alone", and the screens for a win and a loss.
- **An arrow held while marking** grew a patch to the whole map with 920 rows in hand. The preview was at most 0.6 s behind.
- **715 random jobs from the third calm on,** against the tests' slow model, which they only use in the first two. All matched.
- **72 seasons of north-south lines,** 1 to 4 m apart from six starting places, driven by the real crawler. All lost.
- **Not tried:** other browsers, a real phone, a screen reader, and listening to the sound.
