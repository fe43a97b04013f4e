// What's asked at each level of the drill.
import json { Json }
import ./features { Kind }
import ./puzzle { Task }

// `task` is what earns the level's stars. A drawing is turned by some multiple of `turn_step`
// degrees.
pub table Level | title: Str         | task: Task | feature_count: Int | turn_step: Int {
  straight      | "Straight pull"    | :mark      | 3                  | 180
  hidden        | "Hidden traps"     | :mark      | 4                  | 90
  slanted       | "On the slant"     | :mark      | 5                  | 15
  direction     | "Better direction" | :aim       | 5                  | 15
  side          | "Side actions"     | :slide     | 5                  | 15
}

// Saves have the name from when this was the last level.
pub Level is Json { direction as "master" }

// A part for practice is always one to mark.
pub fn Level.allows_practice(self) -> Bool { @task == :mark }

pub fn Level.kinds(self) -> List<Kind> {
  if self == :straight { [:hook, :rib, :groove, :lip, :notch] } else { Kind.all }
}

// The angles between a body's own upright and the pull.
pub fn Level.tilts(self) -> List<Int> {
  match self {
    :straight => [0]
    :hidden => [0, 0, 90]
    :slanted | :direction | :side => [0, 90, 45, 135, 30, 150]
  }
}
