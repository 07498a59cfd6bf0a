// A laurel wreath, which is gilded once it has been won.

const leaves = [20, 43, 66, 89, 112, 135]

pub view Laurel(is_won: Bool) {
  <svg class="laurel" class.won={is_won} viewBox="-24 -24 48 48" aria-hidden="true">
    for side in [-1, 1] {
      <g transform="scale({side} 1)">
        <path d="M-3 21 Q0 17 5 15.2 A16 16 0 0 0 10 -12.5" fill="none" stroke-width="1.2"/>
        for angle in leaves {
          <path
            transform="rotate({-angle})"
            d="M0 16 q2 6 9 4 q-3 -5 -9 -4 q7 0 7.5 -6 q-6 0 -7.5 6"
            stroke-width="0.5"
          />
        }
      </g>
    }
  </svg>
}
