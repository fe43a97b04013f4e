import ./vector { Vector }

const names: List<Text> = [
  "up", "up and right", "right", "down and right", "down", "down and left", "left", "up and left",
]

// The nearest of eight directions on the screen, in words.
pub fn direction_name(toward: Vector) -> Text {
  names[(toward.degrees() / 45.0).round().to_int_clamped().floor_mod(8)]
}

expect direction_name(Vector { x: 0.1, y: -1.0 }) == "up"
expect direction_name(Vector { x: -1.0, y: 1.0 }) == "down and left"
