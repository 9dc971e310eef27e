pub view Rosette(is_won: Bool) {
  <svg class="rosette ink" class.won={is_won} viewBox="-14 -14 28 37" aria-hidden="true">
    <path class="ribbons" d="M-8 4l-2 16 5-3 3 4 2-13 2 13 3-4 5 3-2-16z"/>
    <circle r="12"/>
    <circle r="6.5" stroke-width="1"/>
  </svg>
}
