# Ripples in Rhombus Tiles

This web page is a puzzle for people who like geometric mosaics. It's played on a patch of Penrose
tiling, where any three diamonds that form a hexagon can flip inside its outline. Each move sends a
run of those flips along a ribbon of tiles until it jams. Your aim is to bring the five gold
diamonds together into a star, in as few runs as you can.

## Start it
The page is written in Stet, so you need `stet`, and Node 22.15 or later. Run this in the project's
folder, and open the address that it prints, which is usually http://127.0.0.1:8080.

    stet run --watch

## Win your first puzzle
1. On your first visit the page opens No. 1, First Light, where one gold diamond has strayed from
   the star. A white pearl marks each hexagon, and one pearl has a ring round it.
2. Press the ringed pearl. Six arrows appear, and each one's number says how many flips it sends.
3. Point at an arrow to see what it will do, and then press it. Here, any of the six wins.
4. The page says "A star in 1 run, right on par. Unaided." Press Next puzzle to go on.

Later puzzles take more runs. If you're stuck, Hint shows a run to send, and Guide counts the
knots, which are the tangles that stand between you and the star. Either one marks the game as
helped. The browser keeps your game on each puzzle, with two scores: Best is your shortest win, and
Unaided is your shortest without help. Best game brings that shortest win back to the board.

## What's proved and what's tested
These commands check the page. The tests also need Chromium.

    stet prove
    stet test --scripts

### Proved
A proof holds for every input, as long as the code finishes without a panic. The proofs are about
the game's rules. That the page gives those rules the right puzzle, game and move, and draws their
answers, is only tested.

- **The tiling stays whole.** Every tile is an exact diamond. No flip or run adds, removes, turns or
  reshapes one, opens a crack, shifts the border or breaks a ribbon.
- **A run goes where it should.** It follows its ribbon, skips no tile, and ends only at the border
  or at a tile that's in no hexagon. Any move from a hexagon of an unwon game is made whole, and
  counts as one. The preview and the animation have that run's flips, in order.
- **Only the star wins,** and it always does. It's made just when the thread between the five gold
  diamonds has no beads. Which tiles the thread passes through is only tested.
- **A flip changes the knots by one at most,** and removes one just when its hexagon is a knot. This
  assumes that no two ribbons of a new patch cross twice, which is only tested.
- **A hint wins whenever one run can.**
- **The list of wild patches** has just those with a saved run or a best score, in order. An entry's
  figures are only tested.

The other proofs say how a save changes the progress that its tab has read. Reading and writing
storage are only tested, and so is what counts as helped in an old or damaged save.

- **Scores only improve,** and only by a win. A win counts toward Unaided just when its game isn't
  marked as helped and its tab has missed no Restart.
- **Help is marked.** The page asks for the mark, and gets a yes, before it shows any help, and only
  Restart or Best game clears it. That a yes means a mark, that clearing it takes the help away, and
  that Undo brings it back are only tested.
- **The best game is kept.** It has exactly Best runs, and only a win that's as short replaces it.
  Bringing it back keeps its mark and changes no score. That the board follows it is only tested.
- **A save touches one puzzle,** and opening one changes none. Only playing saves runs, and they
  replace the saved ones just when the tab has missed no run or Restart. That a tab keeps track of
  what it has seen is only tested.
- **An unsaved change merges fairly.** Another tab's game stands just when that tab has played the
  puzzle. The better scores are kept, and so is either mark unless a Restart parts them, but a win
  whose save was held back adds no Unaided if it missed a hint or a Restart. Keeping track of which
  changes are unsaved or held is only tested.

### Checked as the page runs
- A new patch has no two tiles at the same place on a ribbon, and has its five gold diamonds and an
  unbroken thread. Failing that is a panic, and the proofs carry it to every later position.
- The search isn't proved, so each route that it finds is replayed on the real tiles.
- A best game is replayed each time that it's asked for, to see that it makes a star.

### Only tested
- **The tiles.** A new patch, whose tiles are chosen by floats, is a Penrose tiling, and no tiles
  overlap on the screen after a run. The definition of a hexagon, which the code and the proofs
  share, finds each inner corner where just three tiles meet.
- **Beads and knots.** Both match slow, plain models, and an unwon game has knots, in all 62 tilings
  of a decagon and through random games. The knots are the flips that the search needs.
- **The puzzles.** The chosen ones, and a sample of wild ones, keep their tiles and can be done in
  par, and on a sample the hints make par. Nothing proves that every number finds a wild patch.
- **Two tabs.** They follow each other's runs, marks and scores through random sessions, and in real
  tabs a busy one erases nothing.
- **Storage.** The tests open each form of save, refuse storage, and fill and empty it at random.
  They also lose or garble each character of a sample save, and cut it off at each place.
- **The page.** The tests read back the drawing, previews, scores, stars, forced colors and the list
  of wild patches. They try gestures, keys, Undo, Back and Forward, the guide, and each kind of
  press on a hint that hasn't been drawn.

Stet's pages are experimental, and this one has only been tried in Chromium. No test listens to the
chimes, or uses a real screen reader. On a phone, very large text may be cut off.

## The rules

### What must always hold
1. A tile's corners are exact, with five whole numbers each. Flipping never opens a crack.
2. The patch's border and its count of fat and thin diamonds never change.
3. A run stops where the next three tiles don't form a hexagon.
4. The next three tiles are the ribbon's next diamond and any two tiles that close a hexagon with
   it. If there are two such hexagons, the nearer flips, which ferries the run's front tile onward.
5. Every number keeps its tiles and its par, since saved games and links rely on them.
6. A flip changes the knots by one at most, flipping a lit hexagon removes one, and an unwon game
   always has some. The one exception is that a won game shows 0 knots, so the run that makes an
   upside-down star ends with a drop to 0.
7. No win counts as unaided if that game was helped, whatever came between.
8. Unaided is never lost, never rises, and is never below Best.
9. A puzzle's best game always makes a star in exactly Best runs.
10. A best game is never lost, except to a win that's as short or shorter.
11. Playing or opening one puzzle never erases another's runs, mark, scores or best game. Moving
    between puzzles changes no saved runs or best scores at all.
12. A win is saved, or the player is told that it wasn't.
13. A hint sends no run until the player could see it. A press that began before it reached the
    screen doesn't send it, on the button or on the board, and nor does a key that's held down.
14. Damage never earns Unaided.

Saving and Damage, below, give the limits of rules 8, 10, 12 and 14.

### Playing
- You can drag from a pearl in place of pressing an arrow. An aimed arrow shows what will flip,
  where the run will stop and where the gold will land.
- With the mosaic focused, the arrow keys, Enter and Escape do the same. `?` lists the other keys.
- A thread follows the ribbons between the gold diamonds, with a bead on each tile that keeps them
  apart. When the last bead has gone, they're a star, which counts either way up. The focus then
  moves to Next puzzle.
- Par is the length of the route that the page's own search finds, and can sometimes be beaten. It
  earns three stars, and half as many runs again, rounded up, earns two. With forced colors, an
  earned star is solid and the rest are hollow.
- Undo and hints cost no runs. Undo goes back 1,000 steps at most, and can undo a Restart.
- Redo, and the chance to undo a Restart, end at a reload, on opening a different puzzle, or when
  another tab changes that puzzle's runs or restarts it.

### Choosing a puzzle
- After twelve chosen puzzles come wild ones, which grow from their numbers, so an address can be
  shared. Two numbers may give the same patch, as 19 and 49 do. A wild patch is offered only if it
  has an unbroken thread and the search has solved it.
- The shelf lists each wild patch that has a saved run or a best score, lowest number first. On a
  wide screen the shelf scrolls to show them, and on a narrow one the list does.
- The address names the puzzle on the board. Opening a different one is a step in the browser's
  history, which Back and Forward follow, and nothing else adds a step. Pressing the open puzzle's
  own button changes nothing.

### Hints
- Hint, or `h`, shows a run, and Play it sends it. A hint is dropped if the game changes while it's
  being found.
- Whenever one run makes a star, either way up, the hint is such a run. From farther off, hints aim
  for the upright star.
- Following hints from the start never takes more than par, even with a reload or another puzzle on
  the way. Off par's route, they may take the long way, or find none and say so.

### Knots and the guide
- Three ribbons that all cross each other do so at three tiles, near or far apart. Those tiles are a
  knot if the ribbons, as they lie, leave no room for some corner of the dotted, upright star.
- Guide, or `g`, switches the guide on or off. In a won game it can only be switched off.
- While it's on, the page shows Knots, which counts along as a run plays, and an aimed run says how
  many it leaves. A pearl is lit just when its hexagon is a knot, and the others still work.
- If no pearl is lit, the advice says that another run must open one up. While any is, it says what
  a lit pearl does in place of the advice about white pearls or beads, though puzzle 1's opening
  advice stays.
- The guide stays on through runs, Undo and Redo, even the Redo of a Restart. It goes off at a
  Restart in any tab, at a reload, and on opening a different puzzle.

### Helped games, and Unaided
- A game is marked as helped from the moment that a hint or the guide is shown in it. The mark is
  saved like any other change, so it may be held or wait for room, and then all tabs share it. It
  changes no run or score, ends no tab's Redo, and doesn't put a wild patch on the list.
- Only a Restart clears the mark, and it works in a helped game with no runs. Undo and Redo never
  clear it, and undoing a Restart brings it back.
- Best and the stars go by any win. Unaided is the fewest runs of a win that wasn't helped, and a
  chosen puzzle's button has a badge once there is one. Restarting and replaying what you've learned
  counts as unaided.
- A win in a tab that had missed a Restart counts as helped, since nobody knows whether it was.

### The best game
- Each puzzle keeps its best game, which is the latest win in Best's number of runs. That includes
  one reached by Undo or Redo, or in a tab that then has to catch up. A helped tie replaces an
  unaided one.
- Best game, or `m`, is a Restart like any other, and then sends those runs at once, with no
  animation. That's then the saved game, and other tabs follow it. It does nothing if no best game
  is kept, or if its runs are the ones on the board.
- Undo takes those runs back one by one, and you can play on from any of them. If there was anything
  to restart, one more Undo returns the game that you left.
- A best game that was won with help comes back marked, because of rule 7. So Best game never earns
  Unaided by itself, and nor does a new ending to a helped game. That mark stays even when Undo
  returns the game that you left.

### Saving
- Each puzzle's runs and scores are saved under its own key, as soon as they change, unless the tab
  is holding its saves or the browser refuses them.
- A puzzle has one game, however many tabs show it. A tab that has missed another's runs or Restart
  takes them up at its next change, in place of that change, and says so. Asking for a hint or the
  guide counts as a change.
- A browser tells a tab of other tabs' saves only while it's idle. So a tab that has been busy holds
  its own until it has had a quiet twentieth of a second, or is closed. So does one that gets a key
  with nothing focused, since it can't tell how long that waited.
- A change that the browser can't save, as when its storage is full, stays in its tab. It's saved
  with that tab's next change once there's room, or by Try again, and otherwise ends at a reload.
- The page warns at a puzzle's first such change, and at every win that it can't save, even if the
  last warning was dismissed. The warning goes when everything has been saved.
- If another tab plays a puzzle whose change is held or unsaved, its game stands, and the page says
  so. The better scores of the two are kept.
- A browser has no lock on its storage. If two tabs save the same puzzle in the same instant, about
  a twentieth of a second, only the later save may be kept, with no warning.
- A browser that's killed may lose its latest saves.

### Older saves
- Older pages saved every puzzle under one key, `progress`. That's still read, and never changed.
- A tab that's still running such a page adds its wins to the scores here. Once a puzzle has been
  saved here the two tabs no longer share its game, so reload any that were left open.
- A save from before there were marks keeps its runs and Best, and has no Unaided. If its game has
  runs, it counts as helped.
- A save from before there were best games has none until a win matches or beats its Best. Its
  finished game doesn't become one by being loaded.

### Damage
- A damaged best game costs only itself. Other damage costs its own puzzle at most, and if nothing
  can be read the player starts afresh.
- The page says so when it finds the damage, and not again at later loads. Damaged runs are told of
  whenever their puzzle is opened, until it's played on. If a best game makes no star when it's
  asked for, the page says so and changes nothing.
- A game counts as helped, until a Restart, if damage has taken its mark, has left runs that the
  rules refuse, or has made it a win that beats Unaided.
- Damage that leaves a save which could have been played, such as a different digit in a score,
  can't be told from the real thing.

## The code
| In site/src/ | What it has |
|-|-|
| rules/ | Exact tiles, flips, runs, the five families of lines, the star, its thread and the knots. It has no vars or views |
| rules/seams, posts, trades, links, unknotting | The proofs about cracks, ribbons and knots, and the words that they use |
| solver/ | The search behind par and the hints |
| puzzles.stet | The chosen puzzles and the wild ones |
| picture/ | Where pearls, arrows and previews go |
| state/ | The open game, the gesture, the animation, the choice of hint and the guide |
| state/attempt, saved, unsaved | The rules for one puzzle's save, for all of them, and for merging with another tab's |
| state/helped | When a game counts as helped |
| state/progress, local_storage, storage_keys | A tab's progress, reading and writing it, and the keys that it's under |
| state/salvage, damage | What's kept of damaged text, and telling the player |
| state/presses, busy | The timing of presses, and when saves are held |
| views/ | The markup, each file with its own styles |
| player.tests, routes.tests, saves.tests | What the tests share: steps on the page, runs to play, and saves to write |

The scripts in test/ drive real tabs on the real clock, for what a page test can't show.

The page uses Stet's look, icons, dialog, toasts, tooltips, shortcuts and extra/undo. It leaves out
extra/zoomable, because that takes drags and the arrow keys for panning, and here they aim a run.
The board allows the browser's own pinch zoom instead. It also leaves out extra/data_table. The
wild patches are a list of buttons in one fixed order, with nothing to sort, filter or select, and
a loop's `row_height` is enough to keep a long one quick. Progress isn't in a `storage.slot`, which
stops saving if another tab saves after a failure, or in `storage.records`, which saves later and so
can't refuse a change at once.
