// The five families of lines, each in its own color.
import ../picture/svg
import ../rules/lattice { Family }
import ../puzzles { Puzzle }
import ../rules/pentagrid { magnification }
import ../rules/tile { Tile, second_family }
import ../rules/vector { Vector, axis }

// This is enough lines to fill the largest puzzle's picture.
const farthest_line = 6

// The two ribbons that cross in a tile whose center is at the origin.
pub view Ribbons(tile: Tile) {
  second = second_family(tile.family, tile.shape)

  <Line family={tile.family} middle={Vector {}} reach={axis(second).times(0.5)}/>
  <Line family={second} middle={Vector {}} reach={axis(tile.family).times(0.5)}/>
}

view Line(family: Family, middle: Vector, reach: Vector) {
  <polyline
    class="ribbon"
    data-family={family}
    points={svg.points([middle.minus(reach), middle.plus(reach)])}
  />
}

// The straight lines that a puzzle was laid from, with a dot where each gold diamond comes from.
pub view Grid(puzzle: Puzzle) {
  radius = (puzzle.radius + 1.0) / magnification

  <g transform="scale({2.0 / radius})">
    for family in 0..5 {
      for line in -farthest_line..=farthest_line {
        distance = puzzle.grid.distance_to(family, line)
        if distance.abs() >= radius { continue }
        half_chord = (radius * radius - distance * distance).sqrt()
        <Line
          family={family}
          middle={axis(family).times(distance)}
          reach={axis(family).turned(0.25).times(half_chord)}
        />
      }
    }
    for family in 0..5 {
      corner = puzzle.grid.pentagon_corner(family)
      <circle class="crossing" cx={corner.x} cy={corner.y} r={radius / 16.0}/>
    }
  </g>
}
