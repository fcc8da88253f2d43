// Light that plays over the mosaic.
import ../state/motion

// A ring spreads from each flip.
pub view Splashes() {
  <g key={motion.run_number}>
    for i, place in motion.splashes key i {
      <circle class="splash" cx={place.x} cy={place.y} r="2.6"/>
    }
  </g>
}
