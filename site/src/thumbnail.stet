import ./features { Kind, height, profile, width }
import ./frame { svg_points }
import ./vector { Vector }

// A small picture of a feature on a scrap of plastic, to put beside its name.
pub view Thumbnail(kind: Kind) {
  steps = profile(kind)
  left = F64(14 - width(steps)) / 2.0

  // The surface is low for a feature that stands out, and high for one that's cut in.
  surface = if height(steps) > 0 { 9.0 } else { 4.0 }
  corners = [Vector { y: 11.0 }, Vector { y: surface }]
    + steps.map(step => Vector { x: left + F64(step.along), y: surface - F64(step.out) })
    + [Vector { x: 14.0, y: surface }, Vector { x: 14.0, y: 11.0 }]

  <svg class="thumbnail" viewBox="0 0 14 11" aria-hidden="true">
    <polygon points={svg_points(corners)}/>
  </svg>
}
