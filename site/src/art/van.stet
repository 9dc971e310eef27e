// The firm's van, which drives along a lane and stops at the entrance.
import ../rules/grid { Spot }
import ./picture { Point, center }

// `since_dawn` is in ticks, and is negative while the van is on its way.
pub view Van(stop: Spot, since_dawn: F64) {
  // It waits for a tick with its back doors at the entrance.
  live driven = if since_dawn < 0.0 { since_dawn } else { max(0.0, since_dawn - 1.0) }
  live point = center(stop) + Point { x: 78.0 + 220.0 * @driven * @driven.abs() }

  if @driven.abs() < 2.0 {
    <g class="van" transform={@point.translation()}>
      <g class="ink">
        <path d="M22-15h19l13 16v17h-32z" fill="#9c2f55"/>
        <path d="M28-10h11l8 11h-19z" fill="#d8eef2"/>
        <rect x="-52" y="-26" width="76" height="44" rx="5" fill="#fffaf0"/>
        for x in [-32, 36] {
          <circle cx={x} cy="19" r="8" fill="#4a3a32"/>
          <circle cx={x} cy="19" r="3.5" fill="#e6d5ae"/>
        }
      </g>
      <g text-anchor="middle" font-weight="700" fill="#9c2f55">
        <text x="-14" y="-7" font-size="17">"GOATS"</text>
        <text x="-14" y="6" font-size="11">"& worse"</text>
      </g>
    </g>
  }
}
