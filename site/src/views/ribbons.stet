// The five families of lines, each in its own color.
import ../picture/svg
import ../rules/lattice { Family }
import ../rules/tile { Tile, second_family }
import ../rules/vector { Vector, axis }

// The two ribbons that cross in a tile whose center is at the origin.
pub view Ribbons(tile: Tile) {
  second = second_family(tile.family, tile.shape)

  <Line family={tile.family} middle={Vector {}} reach={axis(second).times(0.5)}/>
  <Line family={second} middle={Vector {}} reach={axis(tile.family).times(0.5)}/>
}

view Line(family: Family, middle: Vector, reach: Vector) {
  <polyline
    class="ribbon"
    data-family={family}
    points={svg.points([middle.minus(reach), middle.plus(reach)])}
  />
}
