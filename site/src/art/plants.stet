// Brambles, roses and lettuces, which shrink as they're eaten.
import ../rules/scene { Plant }
import ./picture { place }

pub view Plants(plants: [Plant]) {
  for plant in plants key plant.at.index() { <Patch plant={plant}/> }
}

view Patch(plant: Plant) {
  live size = 0.45 + 0.55 * F64(plant.bites_left) / F64(plant.crop.bites)

  <g class="ink" transform={place(plant.at)}>
    if plant.crop == :bramble {
      <path d="M-8 12l-2-6M0 14v-8M8 11l3-5" stroke="#8f9450"/>
    } else {
      <ellipse cy="11" rx="24" ry="13" fill="#8a6444" stroke="none"/>
      <path d="M0 12v-8l3-3" fill="none" stroke="#b9d98a" stroke-width="3"/>
    }
    if plant.is_standing() {
      <g class="plant crop-{plant.crop.name}" style.scale="{@size}">
        match plant.crop {
          :bramble => <Bramble turn={plant.at.index() * 137 % 360}/>
          :rose => <Rose/>
          :lettuce => <Lettuce/>
        }
      </g>
    }
  </g>
}

// Each is turned by its own angle, so that a thicket doesn't look tiled.
view Bramble(turn: Int) {
  canes = "M-30 14C-34-22-2-36 6-14S-14 8-12-4 24-34 32-6M-20 27C-4 4 34-2 29 18S4 34 6 16"

  <g transform="rotate({turn})">
    <path
      d="M-29-4l6-6-2-11 10 0 6-9 9 5 11-4 3 9 12 3-2 10 6 8-8 6 0 12-11-1-8 9-7-8-12 1-1-10-8-5z"
      fill="#4b5f35"
      stroke="#2d3520"
    />
    <path
      d={canes}
      fill="none"
      stroke="#5b2f45"
      stroke-width="9"
      stroke-dasharray="1.2 9"
      stroke-linecap="butt"
    />
    <path d={canes} fill="none" stroke="#8d4c63" stroke-width="2.8"/>
    for (x, y) in [(-15, -11), (15, 9), (-6, 15), (13, -13)] key x {
      <circle cx={x} cy={y} r="4" fill="#2b1c3d" stroke="#a58bc4" stroke-width="1"/>
    }
  </g>
}

view Rose() {
  <path
    d="M-14 14a11 11 0 0 1-4-20a13 13 0 0 1 18-13a13 13 0 0 1 18 13a11 11 0 0 1-4 20z"
    fill="#5aa052"
  />
  for (x, y) in [(-11, -6), (9, -12), (5, 5)] key x {
    <circle cx={x} cy={y} r="7.5" fill="#f2789a" stroke="#a52d55" stroke-width="1.4"/>
    <path
      d="M{x} {y}a1.5 1.5 0 1 1 2 2a4 4 0 1 1 1-6"
      fill="none"
      stroke="#a52d55"
      stroke-width="1.2"
    />
  }
}

view Lettuce() {
  <g stroke="#4d8a3a">
    <path d="M0 17C-18 18-25 4-19-3q4-9 11-6q8-8 16 0q7-3 11 6C25 4 18 18 0 17z" fill="#9bd65f"/>
    <circle cy="3" r="10" fill="#dcf5a6"/>
    <path d="M0 16Q-12 10-13 0M0 16Q12 10 13 0M-3-3q6 2 4 9" fill="none"/>
  </g>
}
