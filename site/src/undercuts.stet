// Gathers a part's trapped faces into undercuts.
import ./outline { follows }
import ./survey { Surface }
import ./vector { Vector }

// A run of a part's surfaces, from position `first` to position `last`. If it passes the corner
// where the outline begins, `last` is the smaller.
pub data Undercut { first: Size, last: Size }

pub fn Undercut.has(self, face: Size) -> Bool {
  if @first <= @last { @first <= face <= @last } else { @first <= face or face <= @last }
}

// Its own surfaces, in order from one end of it to the other.
pub fn Undercut.among(self, surfaces: [Surface]) -> List<Surface> {
  if @first <= @last { surfaces[@first..=@last] } else { surfaces[@first..] + surfaces[..=@last] }
}

// The ends of its faces, in the same order.
pub fn Undercut.corners(self, surfaces: [Surface]) -> List<Vector> {
  [surfaces[@first].line.from] + @among(surfaces).map(it => it.line.to)
}

// What the undercut at this position is called on the page.
pub fn letter(position: Size) -> Text { "{Char(u8(65 + position))}" }

// `surfaces` are in order round the outline, and so is the result.
pub fn undercuts_of(surfaces: [Surface]) -> List<Undercut> {
  // Every trapped face is in an undercut, and no free face is in any.
  claim every face in 0..surfaces.size {
    surfaces[face].face.is_trapped() == any it in result { it.has(face) }
  }

  // No face is in two.
  claim every j in 0..result.size {
    every i in 0..j {
      every face in 0..surfaces.size { not (result[i].has(face) and result[j].has(face)) }
    }
  }

  // Each is a whole run, so it has any trapped face that's next to one of its own.
  claim every it in result {
    every a in 0..surfaces.size {
      every b in 0..surfaces.size {
        if follows(a, b, surfaces.size) and surfaces[a].is_trapped() and surfaces[b].is_trapped() {
          it.has(a) == it.has(b)
        }
      }
    }
  }

  claim every j in 0..result.size {
    every i in 0..j { result[i] != result[j] }
  }

  claim every it in result { it.first < surfaces.size and it.last < surfaces.size }

  var runs = List<Undercut>()
  for face, surface in surfaces {
    invariant every it in runs {
      it.first <= it.last < face
        and (it.first == 0 or not surfaces[it.first - 1].is_trapped())
        and (it.last + 1 == face or not surfaces[it.last + 1].is_trapped())
    }

    invariant every j in 0..runs.size {
      every i in 0..j { runs[i].last < runs[j].first }
    }

    if not surface.is_trapped() { continue }
    if runs.last() is some(run) and run.last + 1 == face {
      runs[runs.size - 1].last = face
    } else {
      runs.push(Undercut { first: face, last: face })
    }
  }

  // The outline is a ring, so the last run may go on into the first.
  if runs.size >= 2 and runs[0].first == 0 and runs[runs.size - 1].last + 1 == surfaces.size {
    runs[0].first = runs[runs.size - 1].first
    runs.truncate(runs.size - 1)
  }

  runs
}
