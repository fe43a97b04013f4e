// The features that can be grown on a part, and the profile of each.
import json { Json }

pub table Kind | title: Str {
  hook         | "Snap hook"
  rib          | "Rib"
  groove       | "Groove"
  lip          | "Lip"
  notch        | "Notch"
  fin          | "Leaning fin"
  dovetail     | "Dovetail"
  stud         | "Stud"
  tee_slot     | "T-slot"
  barbs        | "Barbs"
}

pub Kind is Json

pub table lesson(kind: Kind) -> Str {
  :hook     => "A hook shuts in the steel behind it. Sight along the pull from its tip."
  :rib      => "A rib holds steel wherever something else is in line with it."
  :groove   => "A groove is safe only if it opens straight toward a half."
  :lip      => "A lip roofs over the steel beneath it, as far out as it reaches."
  :notch    => "A notch lets go only if one half can see both of its sides."
  :fin      => "A fin that leans across the pull hides its own underside."
  :dovetail => "A dovetail is wider inside than at its mouth, so it always holds."
  :stud     => "The head of a stud shades its neck, and the floor beside it."
  :tee_slot => "Steel in the arms of a T-slot can't come out through its neck."
  :barbs    => "Each barb that points across the pull hooks a wedge of steel."
}

// A corner of a profile, in steps along the surface that it grows on and out from that surface.
pub data Step { along: Int, out: Int }

// A profile begins and ends on the surface, and its leftmost corner is at 0.
pub fn profile(kind: Kind) -> List<Step> {
  match kind {
    :hook => steps([(0, 0), (0, 8), (2, 8), (5, 4), (2, 4), (2, 0)])
    :rib => steps([(0, 0), (1, 6), (3, 6), (4, 0)])
    :groove => steps([(0, 0), (0, -4), (3, -4), (3, 0)])
    :lip => lip(3, 6)
    :notch => steps([(0, 0), (3, -4), (6, 0)])
    :fin => steps([(0, 0), (5, 6), (7, 6), (4, 0)])
    :dovetail => steps([(2, 0), (0, -4), (7, -4), (5, 0)])
    :stud => steps([(2, 0), (2, 3), (0, 3), (0, 5), (2, 7), (4, 7), (6, 5), (6, 3), (4, 3), (4, 0)])
    :tee_slot => steps([(2, 0), (2, -2), (0, -2), (0, -4), (7, -4), (7, -2), (5, -2), (5, 0)])
    :barbs => steps([(0, 0), (6, 4), (4, 0), (10, 4), (8, 0)])
  }
}

// A post two steps thick, with an arm that leaves `headroom` under it and ends at `reach`.
pub fn lip(headroom: Int, reach: Int) -> List<Step> {
  top = headroom + 2
  steps([(0, 0), (0, top), (reach, top), (reach, headroom), (2, headroom), (2, 0)])
}

pub fn width(corners: [Step]) -> Int { corners.map(step => step.along).max() else 0 }
pub fn height(corners: [Step]) -> Int { corners.map(step => step.out).max() else 0 }

fn steps(pairs: [(Int, Int)]) -> List<Step> { pairs.map(((along, out)) => Step { along, out }) }

test "every profile begins and ends on its surface, and starts from 0" {
  for kind in Kind.all {
    corners = profile(kind)
    expect corners[0].out == 0 and corners[corners.size - 1].out == 0
    expect corners.map(step => step.along).min() == 0
  }
}
