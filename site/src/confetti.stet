// Scraps of painted tin, which fall once when a mobile is solved.
import ./room

const scrap_count = 36
const petal = "M 0 -12 C 12 -8 12 8 -2 12 C -10 6 -10 -6 0 -12 Z"

pub view Confetti() {
  <g aria-hidden="true">
    for i in 0..scrap_count {
      // Stepping by numbers that share no factor with the count scatters the scraps evenly.
      <g transform="translate({room.width * (F64(i * 11 % scrap_count) + 0.5) / F64(scrap_count)} 0)">
        <path
          class="scrap paint-{i % 7}"
          d={petal}
          style.animation-delay="{400 + i * 17 % scrap_count * 50}ms"
        />
      </g>
    }
  </g>
}
