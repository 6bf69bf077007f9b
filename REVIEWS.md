# Reviews

## 2027-01-09, at 4fccb0b

One small bug was found, in the layout. No wrong answer, lost move or panic was.

### Bug: on a narrow phone, Go is off the screen while marking

- **Input.** On a touch screen 320 px wide, in a fresh season at The Crescent, tap "Stitch a patch" and two corners.
- **Right answer.** Go is in view and the page doesn't scroll sideways, since the advice says "Press Go" and a touch screen has no other way to start the job. The rest of the panel fits that width.
- **What it did.** The page grew to 370 px, with Go at 321 to 370 px, so none of it showed. Only swiping the panel sideways finds it. At 360 px the page scrolls by 10 px, which clips Go. At 375 and 390 px it's whole.

### For the owner to decide

- **On a nearly full map, Back up is at its limit of 0.1 s.** At The Long Wall, face three storms without driving. Stitch (18, 0) to (30, 22) in 1 m squares in each later calm, and then the whole map in the last, which leaves 1,372 rows standing. Presses that pulled up a row took 84 to 104 ms with the redrawing, and 4 of 19 took 100 ms or more. That was with no GPU, so a phone may differ either way. A held Backspace kept up.
- **Smaller squares can do worse within the very first storm, once one of their rows is lost.** README.md allows it, but SPEC.md says "always", and How to play gives no warning. At The Long Wall, stitch (18, 6) to (20, 8) and call the storm: the patch loses 65 L in 1 m squares, and gains 245 L as one 2 m square, though the two jobs also get there by different ways. With the rows laid directly, it happens at 3 of the sites' 2,268 patches of 2 by 2, such as (11, 5) at Three Sisters, which loses 83 L against a gain of 63 L.

### What was tried

- **The built page, in Chromium.** Back up in a slide, in a storm, at a report, behind one and two dialogs, through a whole job, and with a log of 20,000 moves. Two windows that drove, backed up, redid a calm and ran a job against each other. Full storage, which warns. Six sizes of phone screen.
- **Some 2,600 random actions** by key, mouse and touch. After every 30, a reload showed the same gauges, account and picture of the straw.
- **120 random seasons, through the rules,** with 4,836 previews. None panicked, backing up restored each move and each whole job exactly, and every log replayed to the same season.
- **Cell sizes,** at patches of 2 by 2 and 4 by 4 all over each site, in each of its first four storms. While every row stood, smaller squares never lost more. Of the squares of 3, 4 and 6 m that were tried with a gap, none lost over 3 L less than when closed.
- **Not tried:** other browsers, a real phone, a killed browser, and listening to the sound.
