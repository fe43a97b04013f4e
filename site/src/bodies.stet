// The plain shapes that parts are grown from. Each runs clockwise.
import random { Rng }
import ./geometry { points }
import ./outline { Outline }
import ./parts { Part }

pub type Body = slab | block | channel | angle | step | tee | wedge | roof

// A body of this shape, in proportions that are chosen at random.
pub fn Body.made(self, edit rng: Rng) -> Part {
  (width, depth, thickness) = (tens(edit rng, 28, 34), tens(edit rng, 18, 22), tens(edit rng, 6, 7))
  outline = Outline.through(points(@corners(width, depth, thickness)))
  Part.bare(outline else panic("the {@name} crosses itself"))
}

fn tens(edit rng: Rng, low: Int, high: Int) -> Int { 10 * rng.between(low, high) }

// `w` is the width, `d` the depth and `t` the thickness of a wall.
fn Body.corners(self, w: Int, d: Int, t: Int) -> List<(Int, Int)> {
  match self {
    :slab => [(0, 0), (w, 0), (w, t + 60), (0, t + 60)]
    :block => [(30, 0), (w - 80, 0), (w - 50, 30), (w - 50, d), (0, d), (0, 30)]
    :channel => [(0, 0), (t, 0), (t, d - t), (w - t, d - t), (w - t, 0), (w, 0), (w, d), (0, d)]
    :angle => [(0, 0), (t, 0), (t, d - 40), (w, d - 40), (w, d + t - 40), (0, d + t - 40)]
    :step => [
      (0, 0),
      (190, 0),
      (190, d - t - 20),
      (w, d - t - 20),
      (w, d),
      (190 - t, d),
      (190 - t, t),
      (0, t),
    ]
    :tee => [(0, 0), (w, 0), (w, t), (120 + t, t), (120 + t, d), (120, d), (120, t), (0, t)]
    :wedge => [(0, 0), (w - 130, 0), (w, 130), (w, d - 20), (0, d - 20)]
    :roof => [(0, 160), (160, 0), (320, 160), (320 - t, 160 + t), (160, 2 * t), (t, 160 + t)]
  }
}

test "every body can be made in any proportions" (body: Body, seed: u32) {
  var rng = random.new(seed)
  expect body.made(edit rng).features.is_empty()
}
