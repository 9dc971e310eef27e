// The animals. Each faces right, and stands on the bottom of its square.
import ../rules/cards { Species }

pub type Pose = standing | walking | running | chewing | trembling | bouncing | swimming

pub view Beast(species: Species, pose: Pose = :standing) {
  <g class="ink pose-{pose.name}">
    match species {
      :goat => <Goat/>
      :bossy_goat => <BossyGoat/>
      :goose => <Goose/>
      :dog => <Dog/>
      :postie => <Postie/>
    }
  </g>
}

// An animal by itself, to go beside words that name it.
pub view Portrait(species: Species) {
  <svg class="portrait" viewBox="-34 -42 72 66" aria-hidden="true"><Beast species={species}/></svg>
}

view Legs(hips: [Int], color: Literal) {
  for i, x in hips key i {
    <g class="leg" class.offbeat={i % 2 == 1}>
      <rect x={x - 2} y="2" width="4.5" height="19" rx="2" fill={color}/>
      <path d="M{x - 1} 20h3" stroke-width="3"/>
    </g>
  }
}

view Eye(x: Int, y: Int) {
  <circle cx={x} cy={y} r="3.3" fill="white" stroke-width="1"/>
  <circle cx={x + 1} cy={y} r="1.6" fill="#241c19" stroke="none"/>
}

view Goat() {
  <Legs hips={[-14, -8, 4, 10]} color="#f1e4c8"/>
  <path d="M-18-5q-8-2-7-10q7 1 10 7z" fill="#fff8e6"/>
  <rect x="-20" y="-10" width="35" height="21" rx="10" fill="#fff8e6"/>
  <path d="M-11-9h13q1 9-6 9t-7-9z" fill="#d2ac6e" stroke="none"/>
  <g class="head">
    <path d="M17-21q-1-10-11-10q5 4 5 11z" fill="#d9b777"/>
    <path d="M19-5l3 10 4-10z" fill="#f1e4c8"/>
    <path d="M7-13q0-10 9-10q6 0 13 10q3 8-6 9q-16 1-16-9z" fill="#fff8e6"/>
    <path d="M10-18q-9-3-12 3q7 5 12 1z" fill="#d2ac6e"/>
    <Eye x={18} y={-15}/>
    <path d="M22-8q3 1 6-1" fill="none" stroke-width="1.2"/>
  </g>
}

// It has bigger horns, and has got hold of a high-visibility vest.
view BossyGoat() {
  <Legs hips={[-15, -9, 5, 11]} color="#66546f"/>
  <path d="M-19-7q-7-4-4-12q6 3 8 9z" fill="#7d6a88"/>
  <rect x="-21" y="-12" width="38" height="24" rx="11" fill="#7d6a88"/>
  <path d="M-9-12h17l3 23h-20z" fill="#e3f23a"/>
  <path d="M-8 3h17" stroke="#f6f7fb" stroke-width="4" stroke-linecap="butt"/>
  <g class="head">
    <path d="M20-9l3 13 5-13z" fill="#e8e2ea"/>
    <path d="M8-17q0-10 9-10q7 0 14 10q3 8-6 9q-17 1-17-9z" fill="#7d6a88"/>
    <path d="M19-26C17-42-5-40-4-25q1 9 11 8q-6-3-4-9q4-7 9 2z" fill="#e5c27d"/>
    <Eye x={21} y={-18}/>
    <path d="M16-24l9 4" stroke-width="2.8"/>
    <path d="M24-10q3-3 6-2" fill="none" stroke-width="1.2"/>
  </g>
}

view Goose() {
  <Legs hips={[-6, 2]} color="#f59a2f"/>
  <g class="head">
    <path d="M18-30l13 2-9 3 7 4-11-1z" fill="#f59a2f"/>
    <path d="M3 0q5-12 3-24q0-10 8-10q7 0 7 7q0 5-6 7q-1 8 1 21z" fill="white"/>
    <circle cx="15" cy="-27" r="1.6" fill="#241c19" stroke="none"/>
    <path d="M12-31l6 2"/>
  </g>
  <path d="M15.5-3Q18 13-3 13Q-21 13-25-9q12 6 29 3" fill="white"/>
  <path d="M5 0Q0 11-15 0" fill="#dfe9ee"/>
}

view Dog() {
  <Legs hips={[-14, -8, 4, 10]} color="#cf8340"/>
  <path class="tail" d="M-17-2q-13-4-11-18q5 11 14 12z" fill="#e39a4f"/>
  <rect x="-20" y="-8" width="35" height="20" rx="10" fill="#e39a4f"/>
  <path d="M-13-7h14q0 8-7 8t-7-8z" fill="#8c5128" stroke="none"/>
  <g class="head">
    <path d="M6-9l10 7" stroke="#cf3440" stroke-width="5"/>
    <path d="M21-7v6q3 5 6 0v-6z" fill="#f2789a" stroke-width="1.2"/>
    <path d="M6-15q0-10 10-10q7 0 9 7l7 2q2 10-9 10q-17 2-17-9z" fill="#eeb06b"/>
    <path d="M12-24q-10-1-9 15q9 3 9-15z" fill="#8c5128"/>
    <circle cx="31" cy="-15" r="2.2" fill="#241c19"/>
    <Eye x={19} y={-17}/>
  </g>
}

view Postie() {
  <Legs hips={[-4, 4]} color="#d9a273"/>
  <path d="M-8 1h16v10h-16z" fill="#33446b"/>
  <path d="M-9 3v-13q0-7 9-7t9 7v13z" fill="#d93a48"/>
  <path d="M6-15L-9-1" stroke-width="2.5"/>
  <rect x="-19" y="-4" width="14" height="12" rx="3" fill="#b9854e"/>
  <path d="M11-13h16v11h-16zl8 6 8-6" fill="white" stroke-width="1.3"/>
  <circle cx="11" cy="-4" r="3" fill="#d9a273"/>
  <circle cy="-24" r="9" fill="#d9a273"/>
  <Eye x={4} y={-24}/>
  <path d="M-9-28q0-9 9-9q8 0 9 6l7 3z" fill="#33446b"/>
}
