// Draws the animals on the map.
import ./beasts { Beast }
import ./props { Shadow }
import ./staging { Figure }

// The children go in front of the animals, but behind their bubbles. `on.press` gets the id of an
// animal that's clicked, or pressed by a key.
pub view Herd(figures: [Figure], children: view(), on.press: Size) {
  for figure in figures {
    <g
      id="animal-{figure.id}"
      class="animal species-{figure.species.name}"
      transform={figure.point.translation()}
      opacity={figure.opacity}
      cursor="pointer"
      role="button"
      tabindex="0"
      aria-label="See what this {figure.species.noun} sees"
      on.click={on.press(figure.id)}
      on.keydown.enter={on.press(figure.id)}
      on.keydown.space.prevent={on.press(figure.id)}
    >
      <Shadow width={20}/>
      <g transform="scale({if figure.faces_left { -1.1 } else { 1.1 }} 1.1)">
        <Beast species={figure.species} pose={figure.pose}/>
      </g>
    </g>
  }

  children()

  // If several say the same thing, only the hindmost gets a bubble, so that it hides none of them.
  for i, figure in figures {
    if not figure.remark.is_empty() and figures[..i].all(it => it.remark != figure.remark) {
      <g transform={figure.point.translation()} pointer-events="none">
        <Bubble text={figure.remark}/>
      </g>
    }
  }
}

pub view Bubble(text: Str) {
  live half_width = 9 + Int(text.size) * 4

  <g class="bubble">
    <g class="ink" fill="white">
      <rect x={-@half_width} y="-68" width={2 * @half_width} height="23" rx="11"/>
      <path d="M-2-45l7 7 2-7"/>
    </g>
    <text
      class="remark"
      y="-51"
      text-anchor="middle"
      font-size="15"
      font-weight="700"
      fill="#3b2f2a"
    >
      {text}
    </text>
  </g>
}
