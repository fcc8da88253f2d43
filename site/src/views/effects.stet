// Light that plays over the mosaic.
import ../picture/svg
import ../rules/star { gold_count }
import ../rules/tile { Tile }
import ../rules/vector { center }
import ../state/motion

// A ring spreads from each flip.
pub view Splashes() {
  <g key={motion.run_number}>
    for i, place in motion.splashes key i {
      <circle class="splash" cx={place.x} cy={place.y} r="2.6"/>
    }
  </g>
}

// When the star is made, its light washes out to the border, and lingers on the nearer tiles.
pub view Radiance(tiles: [Tile]) {
  <g class="radiance">
    for id in gold_count..tiles.size {
      distance = center(tiles[id]).length()
      <polygon
        points={svg.diamond(tiles[id])}
        stroke-opacity={min(1.0, 2.2 / distance)}
        style.animation-delay="{distance * 0.16}s"
      />
    }
    <radialGradient id="halo">
      <stop offset="0.15" stop-color="#ffb92e" stop-opacity="0.6"/>
      <stop offset="1" stop-color="#ffb92e" stop-opacity="0"/>
    </radialGradient>
    <circle class="halo" r="2.8" fill="url(#halo)"/>
  </g>
}
