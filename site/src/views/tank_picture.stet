// A ribbed plastic tank, cut away to show its water.

// Its width and height both go by the cube root of its volume, as a real tank's do.
pub view TankPicture(capacity: Int, largest: Int, level: Int) {
  live scale = max((F64(capacity) / F64(largest)).cbrt(), 0.25)
  live depth = 44.0 * F64(level) / F64(capacity)

  <svg viewBox="0 0 56 60" aria-hidden="true">
    <g transform="translate(28 59) scale({@scale}) translate(-28 -59)">
      <rect class="inside" x="3" y="14" width="50" height="44"/>
      <rect class="water" x="3" y={58.0 - @depth} width="50" height={@depth}/>
      <path class="ribs" d="M3 25h50M3 36h50M3 47h50"/>
      <path class="lid" d="M3 14Q7 7 21 5V2h14v3Q49 7 53 14Z"/>
      <path class="wall" d="M3 14v42q0 2 2 2h46q2 0 2-2V14"/>
    </g>
  </svg>
}
