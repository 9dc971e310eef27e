// A button that has only an icon, and so gives its label in a tooltip.
pub view IconButton(label: Literal, children: view(), ...button) {
  <button class="ghost icon" aria-label={label} data-tip={label} ...>children()</button>
}
