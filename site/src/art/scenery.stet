// Draws the ground: the lawn, the lanes, and all that stands on them.
import ../rules/grid { Direction, Spot }
import ../rules/ground { Ground, Terrain }
import ./picture { Point, center, height, place, square, width }
import ./props

pub view Scenery(ground: Ground) {
  <Textures/>
  <Lawn/>
  <Lane top={0} name="BACK LANE"/>
  <Lane top={height - square} name="FRONT LANE"/>
  <Pond outline={joined(ground, :pond)}/>
  <Fences ground={ground}/>
  <Hedges outline={joined(ground, :hedge)}/>
  for spot in grid.all_spots key spot.index() {
    terrain = ground.at(spot)
    if terrain is :lawn | :lane | :fence | :hedge | :pond { continue }
    <g class="ink" transform={place(spot)}><props.Prop terrain={terrain}/></g>
  }
}

view Textures() {
  <defs>
    <pattern id="tufts" width="170" height="130" patternUnits="userSpaceOnUse">
      <path
        d="M20 30l-3-6m3 6v-8m0 8l4-6M112 98l-3-6m3 6v-8m0 8l4-6M140 22l-2-6m2 6l3-6"
        stroke="#86b052"
        stroke-width="1.6"
        stroke-linecap="round"
      />
      <circle cx="72" cy="62" r="3.4" fill="#fffdf2"/>
      <circle cx="72" cy="62" r="1.3" fill="#f0b932"/>
    </pattern>
    <pattern id="leaves" width="34" height="28" patternUnits="userSpaceOnUse">
      <path d="M3 6q4 6 9 0M19 19q4 6 9 0" fill="none" stroke="#35703f" stroke-width="2"/>
      <circle cx="24" cy="7" r="2" fill="#74b062"/>
    </pattern>
    <pattern id="gravel" width="46" height="30" patternUnits="userSpaceOnUse">
      <path
        d="M6 8h3M28 21h4M36 5h1M15 25h1"
        stroke="#c9b48a"
        stroke-width="2.5"
        stroke-linecap="round"
      />
    </pattern>
  </defs>
}

view Lawn() {
  <rect width={width} height={height} fill="#b3d37a"/>
  for column in 0..grid.columns by 2 {
    <rect x={column * square} width={square} height={height} fill="#aacd70"/>
  }
  <rect width={width} height={height} fill="url(#tufts)"/>
}

view Lane(top: Int, name: Str) {
  <rect y={top} width={width} height={square} fill="#e6d5ae"/>
  <rect y={top} width={width} height={square} fill="url(#gravel)"/>
  <text class="lane-name" x={width - 18} y={top + 36}>{name}</text>
}

// Whether a square is drawn as running on into its neighbor.
table runs_into(terrain: Terrain, neighbor: Terrain) -> Bool {
  :pond            | :pond            => true
  :fence or :hedge | :fence or :hedge => true
  :fence           | :gap             => true
  _                | _                => false
}

// The points on a square's edges that its drawing runs out to.
fn ends(ground: Ground, spot: Spot) -> List<Point> {
  neighbors = Direction.all.filter_map(way => spot.neighbor(way))
  joining = neighbors.filter(next => runs_into(ground.at(spot), ground.at(next)))
  joining.map(next => (center(spot) + center(next)) / 2.0)
}

// A path along the middle of all the squares of one terrain, to be drawn with a wide pen.
fn joined(ground: Ground, terrain: Terrain) -> Text {
  var path = ""
  for spot in ground.spots_of(terrain) {
    middle = center(spot)
    for end in ends(ground, spot) + [middle] { path.add("M{middle.x} {middle.y}L{end.x} {end.y}") }
  }

  path
}

view Pond(outline: Str) {
  <g fill="none" stroke-linecap="round">
    <path d={outline} stroke="#8aa85c" stroke-width="74"/>
    <path d={outline} stroke="#4f93ad" stroke-width="66"/>
    <path d={outline} stroke="#86c9dc" stroke-width="61"/>
    <path d={outline} stroke="url(#ripples)" stroke-width="50"/>
  </g>
  <pattern id="ripples" width="56" height="40" patternUnits="userSpaceOnUse">
    <path
      d="M4 10q5 4 10 0q5 4 10 0M32 30q5 4 10 0q5 4 10 0"
      fill="none"
      stroke="#d5f0f5"
      stroke-width="2"
    />
  </pattern>
}

view Hedges(outline: Str) {
  <g fill="none" stroke-linecap="round">
    <path d={outline} stroke="#24452b" stroke-width="48" transform="translate(0 4)"/>
    <path d={outline} stroke="#24452b" stroke-width="48" transform="translate(0 -5)"/>
    <path d={outline} stroke="#326a3c" stroke-width="44" transform="translate(0 4)"/>
    <path d={outline} stroke="#4c8f4d" stroke-width="44" transform="translate(0 -5)"/>
    <path d={outline} stroke="url(#leaves)" stroke-width="40" transform="translate(0 -5)"/>
  </g>
}

view Fences(ground: Ground) {
  <g stroke="#7d6a52" stroke-linejoin="round">
    <path d={joined(ground, :fence)} fill="none" stroke-width="7"/>
    <path d={joined(ground, :fence)} fill="none" stroke="#eadfc6" stroke-width="4"/>
    <path d={pickets(ground)} fill="#fffaf0" stroke-width="1.5"/>
  </g>
}

fn pickets(ground: Ground) -> Text {
  var feet = List<Point>()
  for spot in ground.spots_of(:fence) {
    middle = center(spot)
    feet.push(middle)
    for end in ends(ground, spot) {
      feet.push(end)
      if end.y == middle.y { feet.push((middle + end) / 2.0) }
    }
  }

  feet.map(foot => "M{foot.x} {foot.y}m-4.5 10v-19l4.5-5 4.5 5v19z").join("")
}
