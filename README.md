# Ripples in Rhombus Tiles

A puzzle on a patch of Penrose tiling. Wherever three diamonds form a hexagon, they can flip inside
its outline. One move sends a run of those flips along a ribbon of tiles until it jams. Bring the
five gold diamonds together into a star, in as few runs as you can.

    stet run --watch    # serves the page, and prints its address
    stet test           # needs Node 22.15 or later, and Chromium
    stet test --scripts # also runs test/, which uses real tabs on the real clock
    stet prove

It's written in Stet, whose pages are experimental. It has only been tried in Chromium. On a phone,
very large text may be cut off.

## How to play
- A white pearl marks each hexagon. Press one and pick an arrow, or drag from it. An aimed arrow
  shows what will flip, where the run will stop and where the gold will land.
- A thread follows the ribbons between the gold diamonds, with a bead on each tile that keeps them
  apart. When the last bead has gone, they're a star. It counts either way up. A star moves the
  focus to Next puzzle.
- With the mosaic focused, the arrow keys, Enter and Escape do the same. `?` lists the other keys.
- Undo and hints cost no runs. Par is the length of the route that the page's own search finds, and
  can sometimes be beaten. It earns three stars, and half as many runs again, rounded up, earns two.
  With forced colors, an earned star is solid and the rest are hollow.
- Whenever one run makes a star, either way up, the hint is such a run. From farther off, hints aim
  for the upright star. Following them from the start never takes more than par, even with a reload
  or another puzzle on the way. Off par's route, they may take the long way, or find none.
- Hint, or `h`, shows a run, and Play it sends it. A press that began before the hint reached the
  screen doesn't send it, on the button or on the board, and nor does a key that's held down. A hint
  is dropped if the game changes while it's being found.
- Restart can be undone too. Redo, and the chance to undo a Restart, end at a reload, on opening a
  different puzzle, or when another tab changes its runs or restarts it. Pressing the open puzzle's
  own button changes nothing.
- After twelve chosen puzzles come wild ones, which grow from their numbers, so the address can be
  shared. Two numbers may give the same patch, as 19 and 49 do. The browser keeps your runs and your
  scores on each.
- The shelf lists each wild patch that has a saved run or a best score, lowest number first. On a
  wide screen the shelf scrolls to show them, and on a narrow one the list does.
- The address names the puzzle on the board. Opening a different one is a step in the browser's
  history, which Back and Forward follow, and nothing else adds a step. Moving between puzzles
  never changes their saved runs or best scores.
- A puzzle has one game, however many tabs show it. A tab that has missed another's runs takes them
  up at its next change, in place of that change, and says so. The same goes for a missed Restart,
  and asking for a hint or the guide counts as a change.

### Knots and the guide
- Three ribbons that all cross each other do so at three tiles, near or far apart. Those tiles are a
  knot if the ribbons, as they lie, leave no room for some corner of the dotted, upright star.
- Guide, or `g`, switches the guide on or off. In a won game it can only be switched off.
- While it's on, the page shows Knots, which counts along as a run plays, and an aimed run says how
  many it leaves. A pearl is lit just when its hexagon is a knot, and the others still work. If none
  is lit, the advice says that another run must open one up. While any is, it says what a lit pearl
  does in place of the advice about white pearls or beads, though puzzle 1's opening advice stays.
- A won game shows 0 knots, whichever way up its star stands. So the run that makes an upside-down
  star ends with a drop to 0, which is the one exception to rule 6.
- The guide stays on through runs, Undo and Redo, even the Redo of a Restart. It goes off at a
  Restart in any tab, at a reload, and on opening a different puzzle.

### Helped games, and Unaided
- A game is marked as helped from the moment that a hint or the guide is shown in it. The mark is
  saved at once and shared by all tabs. It changes no run or score, ends no tab's Redo, and doesn't
  put a wild patch on the list.
- Only a Restart clears the mark, and it works in a helped game with no runs. Undo and Redo never
  clear it, and undoing a Restart brings it back.
- Best and the stars go by any win. Unaided is the fewest runs of a win that wasn't helped, and a
  chosen puzzle's button has a badge once there is one. Restarting and replaying what you've learned
  counts as unaided.
- A save from before there were marks keeps its runs and Best, and has no Unaided. If its game has
  runs, it counts as helped.

### The best game
- Each puzzle keeps its best game, which is the latest win in Best's number of runs. That includes
  one reached by Undo or Redo, or in a tab that then has to catch up. A longer win leaves it alone,
  and a helped tie replaces an unaided one.
- Best game, or `m`, restarts the puzzle and sends those runs at once, with no animation. That's
  then the saved game, and other tabs follow it. It does nothing if no best game is kept, or if its
  runs are the ones on the board.
- Undo takes those runs back one by one, and you can play on from any of them. If there was anything
  to restart, one more Undo returns the game that you left. As always, Undo goes back 1,000 steps at
  most.
- It's a Restart like any other: the guide goes off, the mark of the game that you left is cleared,
  and a tab that has missed another's runs takes those up instead.
- A best game that was won with help comes back marked as helped, because of rule 7. So Best game
  never earns Unaided by itself, and nor does a new ending to a helped game. Undo doesn't clear that
  mark, even on returning to the game that you left. A win in a tab that had missed a Restart is
  kept as helped too, since nobody knows.
- An older save has no best game until a win matches or beats its Best. Its finished game doesn't
  become one by being loaded.

### Saving
- Each puzzle is saved under its own key, so playing or opening one can't erase another.
- A browser tells a tab of other tabs' saves only while it's idle. So a tab that has been busy holds
  its own until it has had a quiet twentieth of a second, or is closed. So does one that gets a key
  with nothing focused, since it can't tell how long that waited.
- A browser has no lock on its storage. If two tabs save the same puzzle in the same instant, about
  a twentieth of a second, only the later save may be kept, with no warning.
- A browser that's killed may lose its latest saves.
- Older pages saved every puzzle under one key, `progress`. That's still read, and never changed. A
  tab that's still running such a page adds its wins to the scores here, but once a puzzle has been
  saved here the two tabs no longer share its game, so reload any that were left open.
- A change that the browser can't save, as when its storage is full, stays in its tab. It's saved
  with that tab's next change once there's room, or by Try again, and otherwise ends at a reload.
- The page warns at a puzzle's first such change, and at every win that it can't save, even if the
  last warning was dismissed. The warning goes when everything has been saved.
- If another tab plays a puzzle whose change is held or unsaved, its game stands, and the page says
  so. The better scores of the two are kept.
- A damaged best game costs only itself. Other damage costs its own puzzle at most, and if nothing
  can be read the player starts afresh. The page says so when it finds the damage, and not again
  at later loads. Damaged runs are told of whenever their puzzle is opened, until it's played on.
- A game counts as helped, until a Restart, if damage has taken its mark, has left runs that the
  rules refuse, or has made it a win that beats Unaided.
- Damage that leaves a save which could have been played, such as a different digit in a score,
  can't be told from the real thing.

## The rules that it keeps
1. A tile's corners are exact: five whole numbers each. Flipping never opens a crack.
2. The patch's border and its count of fat and thin diamonds never change.
3. A run stops where the next three tiles don't form a hexagon.
4. The next three tiles are the ribbon's next diamond and any two tiles that close a hexagon with
   it. If there are two such hexagons, the nearer flips, which ferries the run's front tile onward.
5. Every number keeps its tiles and its par, since saved games and links rely on them.
6. A flip changes the knots by one at most, flipping a lit hexagon removes one, and an unwon game
   always has some.
7. No win counts as unaided if that game was helped, whatever came between.
8. Unaided is never lost, never rises, and is never below Best.
9. A puzzle's best game always makes a star in exactly Best runs.
10. A best game is never lost, except to a win that's as short or shorter.
11. Playing or opening one puzzle never erases another's runs, mark, scores or best game.
12. A win is saved, or the player is told that it wasn't.
13. A hint sends no run until the player could see it.
14. Damage never earns Unaided.

Saving, above, gives the limits of rules 8, 10, 12 and 14.

## What's proved
The proofs are about the game's rules, and assume that the code finishes without a panic. That the
page hands those rules the right puzzle, game and move, and draws their answers, is only tested.

**Tiles and flips** (rules/tile, patch)
- Every tile is an exact diamond of its own shape.
- No flip or move adds, removes, turns or reshapes a tile.
- No flip or move opens a crack or shifts the border. For every edge, the number of tiles on its
  left less the number on its right stays as it was.
- No flip or move breaks a ribbon, or puts two tiles on the same side of one edge.
- A flip moves each of its three tiles by one edge, and no other tile.

**Runs** (rules/run, game and picture/ripple)
- A run keeps to the move's own ribbon, skips no tile, never turns back, and ends.
- Of two hexagons, the nearer flips first.
- A run stops only at the border, or against a tile that's in no hexagon.
- The patch after a run is what the flips that it lists make of the patch before.
- A move is accepted just when it starts in a hexagon and the game isn't won. Its whole run is then
  made, and counts as one. Otherwise nothing changes.
- The stages of a preview or an animation are such a run's flips, in order.

**The star** (rules/star, thread, game and picture/ripple)
- Every position of a game, and every stage of a run from it, has five fat gold diamonds, one of
  each direction. The thread from each of them to the next is always found.
- The game is won just when their tips meet, which is just when the last bead has gone.
- Each tile on the thread that isn't gold has one bead, even where the thread crosses itself. Which
  tiles the thread lists is only tested, beyond whether there are any.

**Knots** (rules/knots and unknotting)
- The count of knots looks once at each place where three ribbons all cross each other.
- A flip changes the count by one at most, and removes one just when its hexagon is a knot. This
  assumes that no two ribbons of a new patch cross twice, which is only tested.

**Hints** (state/plan)
- If any one run would win the game, the run that's chosen as the hint wins it, whatever was hinted
  before.

**Saving** (state/saved and app)

These say how a save changes the progress that its tab has read. Reading that from storage, and
writing the result back, are only tested.
- A save never raises or loses Best. It changes only for a first or a shorter win, and is then that
  win's count of runs.
- The same goes for Unaided, which is never below Best. A win counts toward it just when the game
  isn't marked as helped and the tab has missed no Restart.
- Marking a game as helped changes no run or score, and only Restart or Best game clears the mark.
  That undoing either brings it back, and that they take the hint and the guide away, are only
  tested.
- The page asks for the mark, and gets a yes, before it shows a hint or the guide. That a yes means
  the game has been marked is only tested.
- A tab's runs replace the saved ones just when it has missed no run or Restart of that puzzle. That
  a tab keeps track of what it has seen is only tested.
- A save leaves every other puzzle's runs, mark, scores and best game alone. Noting which puzzle is
  open changes none of those for any puzzle.
- Only a run, Undo, Redo, Restart or Best game saves a game's runs.
- A best game has exactly Best runs, and no save loses it or makes it longer. Each win that matches
  or beats Best replaces it, and is kept as helped unless it counts toward Unaided. That its runs
  make a star isn't proved, but is checked each time it's brought back.
- Pressing Best game restarts the puzzle, and saves the best game's runs and mark as its game. That
  changes no score or best game, so the press never earns Unaided. That the board and Undo then
  follow those runs is only tested.
- Joining two copies of a puzzle, such as a tab's unsaved one and the stored one, keeps the better
  Best and the better Unaided, and makes up neither. A mark on either is kept, unless a Restart
  parts them. Which copy's game stands is only tested.
- A held win adds no Unaided if the stored game turns out to have been helped or restarted. That
  the page asks this of each held win is only tested.
- The list of wild patches has just those with a saved run or a best score, once each and lowest
  first. The figures that an entry shows are only tested.

## What's checked as it runs
The proofs carry the first two from there to every later position. Failing either is a panic.
- No two tiles of a new patch are at the same place on a ribbon.
- A new game's patch has its five gold diamonds and an unbroken thread.
- A route that the search finds is replayed on the real tiles. A hint says so if there's none.
- A wild patch is offered only if it has that thread and such a route, whose length is its par.
- A best game is replayed each time it's asked for. If it makes no star, as when storage has been
  damaged, the page says so and changes nothing.

## What's only tested
- That the definition of a hexagon, which the code and the claims share, finds the inner corners
  where just three tiles meet, and that each of those gets a pearl.
- That a new patch is a Penrose tiling with no gap or overlap. Floats choose its tiles, though no
  flip uses one.
- That tiles don't overlap on the screen after a run.
- That the beads are the tiles that lie between the gold diamonds, in all 62 tilings of a decagon
  and through random games.
- That the knots are those that leave no room for a corner of the star, that they're the flips that
  the search needs, and that an unwon game always has some. That's tried in all 62 tilings of a
  decagon, apart from the search, and through random flips on a sample of puzzles.
- That the guide is never on in an unmarked game, and that the mark, the guide, the scores and Best
  game follow their rules through random sessions in two tabs.
- That the moves which a win saves make the same star when they're replayed.
- That each chosen puzzle, and a sample of wild ones, passes the checks above and can be done in
  par. The search isn't proved, and nor is it proved that every number finds a wild patch.
- That the chosen puzzles, and four wild ones, keep the tiles that saved games and links rely on.
- That the arrow keys lead from every pearl to every other, and that each arrow shows its own run's
  length and direction, through random games.
- That a hint sends no run until it has been drawn, by any kind of press, and that two tabs follow
  each other's runs.
- That a busy tab erases nothing, on its own puzzle or another, in real tabs.
- That each change is saved, or each win is warned of, through random sessions in which storage
  fills and empties.
- What damage costs, for each character of a sample save that's lost or garbled, and each place
  where it's cut off. Also that the page says so.
- That the stars are painted as earned, with Chromium's emulation of forced colors.
- That the hints make par from the start, whatever happens between them, on a sample of puzzles.
- That the address, the board and the browser's history agree, through random walks between puzzles,
  and that pressing the open puzzle's button changes nothing.
- That the list of wild patches stays current, moves nothing else, and can be used to its end by
  pointer and by keyboard.
- The page itself: the drawing, previews, scores and stars, gestures, keys, undo, hints, the guide
  and the browser's storage. No test listens to the chimes, or uses a real screen reader.

## The code
| In site/src/ | What it has |
|-|-|
| rules/ | Exact tiles, flips, runs, the five families of lines, the star, its thread and the knots. It has no vars or views |
| rules/seams, posts, trades, links | The words that the claims use for cracks and ribbons, and the proofs about them |
| rules/unknotting | The proof of what a flip does to the knots |
| solver/ | The search behind par and the hints |
| puzzles.stet | The chosen puzzles and the wild ones |
| picture/ | Where pearls, arrows and previews go |
| state/ | The open game, the gesture, the animation, the choice of hint and the guide |
| state/saved, progress | The rules of a save, and the reading and writing of storage |
| state/storage_keys, salvage, busy | The keys in storage, what's kept of damaged text, and when saves are held |
| views/ | The markup, each file with its own styles |

It uses Stet's look, icons, dialog, toasts, tooltips, shortcuts and extra/undo. It leaves out
extra/zoomable, because that takes drags and the arrow keys for panning, and here they aim a run.
The board allows the browser's own pinch zoom instead. It also leaves out extra/data_table. The
wild patches are a list of buttons in one fixed order, with nothing to sort, filter or select, and
a loop's `row_height` is enough to keep a long one quick. Progress isn't in a `storage.slot`, which
stops saving if another tab saves after a failure, or in `storage.records`, which saves later and so
can't refuse a change at once.
