// Gives the shapes inside it a loaf's colors.
import ./loaf_shape { Color }

// A fill or a stroke can't take text that's built elsewhere, so each spells its color out here.
// colors.parse could do it once, but that would add 8 KB to the page.
pub view Painted(fill: Color, stroke: Color? = none, children: view(), ...g) {
  <g
    fill="hsl({fill.hue} {fill.saturation}% {fill.lightness}%)"
    stroke={if stroke is some(edge) { "hsl({edge.hue} {edge.saturation}% {edge.lightness}%)" }}
    ...
  >
    children()
  </g>
}
