# Reviews
The five bugs below have since been fixed, and README.md gives the owner's answers to the questions.

## 2027-01-08, of 835fbe1
Three bugs were found, all in saving. None was found in the tiles, runs, star, knots or hints.

### What was tried
- The built page in Chromium, by mouse, keys and touch: odd addresses, the layout at three sizes,
  full and damaged storage, a killed browser, and a tab that was still running the previous build.
- 900 random actions in two tabs, 46 of them Best game, comparing each board with the save.
- 12,000 wild numbers, in a native build of the rules. Each gave an unsolved patch with one border
  and no overlap, in 0.2 s at most.
- 864 games on puzzles 1 to 24, scrambled by 1 to 300 random runs and then finished by hints. No
  unwon position had 0 knots.
- No other browser, screen reader or sound was tried.

### Bugs, worst first
A move is (tile, index), as it's saved. Bugs 1 and 2 were seen in real Chromium tabs, each opened
separately.

**1. A tab that's opening a wild patch, or finding a hint, erases what another tab saves meanwhile.**
- Input: with nothing saved, open puzzle 1 and press the ringed pearl. Open `?puzzle=998921` in a
  background tab, as from a shared link. Half a second later, press the winning arrow, (3, 0), in
  the first tab.
- Right answer: the win stays, with Best 1, Unaided 1 and a best game. Rules 8 and 10 say that those
  are never lost, and README.md says that moving between puzzles never changes runs or scores.
- What happened: the first tab showed Runs 1, Best 1 and Unaided 1, and then went back to Runs 0,
  with no Best or Unaided. Undo, Redo and Best game were disabled, there was no message, and a
  reload brought nothing back. That happened five times out of five.
- How wide it is: a win from 0.1 to 0.8 s after opening the tab was lost, and so was one 2 s after
  with that tab slowed four times. Patches 1234, 2575 and 500000 did it too, and puzzle 12 didn't.
  But pressing Hint on puzzle 12, after a run or more, did it for up to 0.8 s.
- It breaks rule 7 too. Press Hint on puzzle 1 in that time, wait, reload and send the hinted run.
  The page says "A star in 1 run, right on par. Unaided.", and Unaided is 1.

**2. After one failed save, a tab can stop saving until it's reloaded, though there's room again.**
- Input: open puzzle 1 in tab A and puzzle 3 in tab B. Fill the site's localStorage under other
  keys. Win in A, and dismiss "Your changes couldn't be saved on this device." Free the space. Win
  in B. Then open puzzle 2 in A, win it by hints, and reload A.
- Right answer: puzzle 2 has Best 2 and a best game, by rule 10. README.md lets off only what the
  browser can't save, and there was room for this. At the least, the page should warn again.
- What happened: A showed Best 2 with no warning, and after the reload puzzle 2 had no runs, Best or
  best game. Puzzle 1's win wasn't saved either. Without B's win, the same steps save both.

**3. One damaged best game silently resets every puzzle.** This was seen only by editing storage.
- Input: win puzzles 1 and 2, and Restart puzzle 1. In localStorage's `progress`, remove the one
  move from puzzle 1's `best_game`. Open puzzle 2.
- Right answer: puzzle 2 keeps its game and scores. README.md says of a best game that makes no
  star, "as when storage has been damaged", that "the page says so and changes nothing".
- What happened: every run and score had gone, with no message, and `progress` was overwritten with
  `"attempts":[]`. The old text was left under `progress.unread`, which the page doesn't offer.

### For the owner to decide
Each of these was seen, and could hurt a player, though it may be what you want.
- **Should a star take the focus from Undo or Best game?** It moves to Next puzzle, so the next
  Enter leaves the puzzle. Win puzzle 5, Restart, send three runs, and press Enter five times on
  Undo. Puzzle 6 opens, and the three runs can't be redone. Two Enters on Best game likewise lose
  the game that was left.
- **Should a look at a helped best game cost an unaided game its standing?** Win puzzle 5 by hints,
  Restart and send two runs by hand. Press Best game, and Undo six times. The two runs are back, but
  marked as helped, with no warning beforehand. README.md gives this rule.
- **Should a helped tie replace an unaided best game?** Win puzzle 1 unaided, then Undo, Guide and
  Redo. From then on Best game says "With help.", though Unaided is 1. So a player who studies their
  own best game with the guide can't earn Unaided with a new ending to it.
- **Should a win outlast a crash?** With Chromium killed 2 s or 8 s after a win, the win and its
  best game had gone at the next start. Rules 8 and 10 make no such exception.
- **Are hints good enough once off par's route?** On puzzle 12, whose par is 16, send (38, 3) and
  follow the hints. They take 35 more runs. One of the 864 games, 300 runs into puzzle 12, got no
  hint at all.

README.md warns that an older tab drops every best game when it saves. A tab on 61f465c didn't: it
saved nothing, and said so. Earlier builds weren't tried.

## 2027-01-08, a second review, of 109640a
Two small bugs were found, and neither loses anything. The code hasn't changed since the review
above, so its three bugs are still open, and are worse than these.

### What was tried
All of it was in Chromium, on the released page. Nothing went wrong but what's listed below.
- 1,449 random runs by click, tap, mouse drag and finger drag, on the chosen puzzles and some wild
  ones. Each was checked against a separate model that reads only the drawing: the pearls, the
  arrow's number, the preview's words, where each tile lands, overlaps and the win.
- 8,400 quick random presses, drags and keys with animation and sound on, comparing the page with
  the save after each. Also shortcuts behind the help, a double tap and a pinch.
- 48 puzzles finished by hints with reloads between, and then brought back by Best game.
- Saves, tiles and open tabs from five earlier builds, back to the first that saved. As on 61f465c,
  an old tab saved nothing and said so, though README.md warns that it drops marks and best games.
- Blocked storage, a frozen tab, and a page that Back restored after another tab had played.
- A game of 1,200 runs, and a save with 3,000 wild patches. No load, Undo or hint took over 0.5 s.
- The list of wild patches by wheel, finger and Tab with larger text, and high contrast.
- No other browser or screen reader was tried, and nobody listened to the sound.

### Bugs, worst first
They're numbered on from the review above.

**4. A second press of Hint, while it's still busy, sends a run that was never shown.**
- Input: with nothing saved, open puzzle 12 and double-click Hint, with 0.15 s between the clicks.
  Or send (38, 3) first, press Hint, and press it again 0.4 s later, while its spinner shows.
- Right answer: the hint is shown, the button says "Play it", and Runs stays as it was. Both presses
  were made on a button that said "Hint". README.md says that "a hint sends no run until it has
  been shown", and that hints cost no runs.
- What happened: the hinted run was sent, and Runs went up by one. No frame showed "Play it". Each
  input did that five times out of five, and so did puzzle 8 with 0.07 s between the clicks. Two
  taps, or `h` twice, do it too. Undo takes the run back.

**5. In high contrast, puzzles show three stars whatever they've earned.**
- Input: turn on forced colors, as Windows' contrast themes do. This was seen with Chromium's
  emulation of a dark one. With nothing saved, win puzzle 2 by (7, 0), (0, 3) and (3, 0).
- Right answer: the win shows two stars, since it's one over par, and unplayed puzzles show none.
- What happened: the win showed three solid white stars, and so did all eleven unplayed puzzles.
  Only the open puzzle's button was right, with two.

### For the owner to decide
- **Should an old save's finished game become its best game?** Win puzzle 2 in two runs on 61f465c,
  and load today's page. The star is on the board, and Runs equals Best. Restart and reload, and
  the route has gone, with Best game disabled. The ticket allows that, but it's the very loss that
  the ticket complains of.
- **Should the page fit a phone with very large text?** At 390x800, with the browser's text size at
  24 px, Beads, the advice and the Guide button are cut off on the right, and the page won't scroll
  sideways. At 20 px the buttons fit the width.
