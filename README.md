# Ripples in Rhombus Tiles

A puzzle on a patch of Penrose tiling. Wherever three diamonds form a hexagon, they can flip inside
its outline. One move sends a run of those flips along a ribbon of tiles until it jams. Bring the
five gold diamonds together into a star, in as few runs as you can.

    stet run --watch    # serves the page, and prints its address
    stet test           # needs Node 22.15 or later, and Chromium
    stet prove

It's written in Stet, whose pages are experimental. It has only been tried in Chromium.

## How to play
- A white pearl marks each hexagon. Press one and pick an arrow, or drag from it. An aimed arrow
  shows what will flip, where the run will stop and where the gold will land.
- A thread follows the ribbons between the gold diamonds, with a bead on each tile that keeps them
  apart. When the last bead has gone, they're a star.
- With the mosaic focused, the arrow keys, Enter and Escape do the same. `?` lists the other keys.
- Undo and hints cost nothing. Par is the shortest route that the page's own search finds, and can
  sometimes be beaten. It earns three stars, and half as many runs again, rounded up, earns two.
- After twelve chosen puzzles come wild ones, which grow from their numbers, so the address can be
  shared. The browser keeps your runs and your best score on each.

## The rules that it keeps
1. A tile's corners are exact: five whole numbers each. Flipping never opens a crack.
2. The patch's border and its count of fat and thin diamonds never change.
3. A run stops where the next three tiles don't form a hexagon.

The brief doesn't say which tiles are "the next three". Here they're the ribbon's next diamond and
any two tiles that close a hexagon with it. If there are two such hexagons, the nearer flips, which
ferries the run's front tile onward. With only that nearer kind, nine runs in ten on a trial patch
were a single flip.

## What's proved
These hold for every call that returns. The claims are in site/src/rules/.
- Every tile is an exact diamond of its own shape.
- No flip or move adds, removes or reshapes a tile.
- No flip or move opens a crack or shifts the border. For every edge, the number of tiles on its
  left less the number on its right stays as it was.
- A flip moves each of its three tiles by one edge, and no other tile.
- A run stops only at the border, or against a tile that's in no hexagon.
- A move is accepted just when it starts in a hexagon and the game isn't won. It then counts as one
  run, and otherwise changes nothing.
- Given five fat gold diamonds, one of each direction, the game is won just when their tips meet.

## What's only tested
- That the definition of a hexagon, which the code and the claims share, finds the inner corners
  where just three tiles meet.
- That a new patch is a Penrose tiling with no gap or overlap, and has those five gold diamonds.
  Floats choose its tiles, though no flip uses one.
- That a run keeps to its ribbon, skips no tile and ends, and that tiles don't overlap after it.
- That each chosen puzzle, and a sample of wild ones, can be done in par. The search isn't proved.
  Each route that it finds is checked by replaying it, and a hint says so if it finds none.
- The page itself: the drawing, previews, scores, gestures, keys, hints and saving. No test listens
  to the chimes.

## The code
| In site/src/ | What it has |
|-|-|
| rules/ | Exact tiles, flips, runs, the five families of lines and the star. It has no vars or views |
| solver/ | The search behind par and the hints |
| puzzles.stet | The chosen puzzles and the wild ones |
| picture/ | Where pearls, arrows and previews go |
| state/ | The open game, the gesture, the animation and what's saved |
| views/ | The markup, each file with its own styles |

It uses Stet's look, icons, dialog, toasts, tooltips, shortcuts and extra/undo. It leaves out
extra/zoomable, because that takes drags and the arrow keys for panning, and here they aim a run.
The board allows the browser's own pinch zoom instead.
