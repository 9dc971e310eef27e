import ../rules/grid { Direction, Spot }
import ./picture { place }

table degrees(way: Direction) -> Int {
  :east  => 0
  :south => 90
  :west  => 180
  :north => 270
}

// A one-way gate seen from above, or with none, a mark where one could hang.
pub view Gateway(at: Spot, facing: Direction?) {
  <g class="ink" transform={place(at)}>
    if facing is some(way) {
      <g class="gate" transform="rotate({degrees(way)})">
        <path d="M-4-29L12-4M-4 29L12 4" stroke-width="10"/>
        <path d="M-4-29L12-4M-4 29L12 4" stroke="#cf9a5c" stroke-width="6.5"/>
        for y in [-29, 29] { <circle cx="-4" cy={y} r="6" fill="#8b6240"/> }
        <path d="M-22-5h26v-9L25 0 4 14v-9h-26z" fill="#ffd84d"/>
      </g>
    } else {
      <circle r="19" fill="#fffaf0" fill-opacity="0.8" stroke-dasharray="5 5"/>
      <path d="M-8 0h16M0-8v16" stroke-width="3"/>
    }
  </g>
}
