import ./drill
import ./levels { Level }
import ./progress { stars_to_pass }

pub view LevelPicker() {
  <nav class="levels" aria-label="Levels">
    for level in Level.all {
      stars = drill.progress.stars_at(level)
      <button
        class="plain"
        aria-label="{level.title}, {stars} of {stars_to_pass} stars"
        aria-pressed={level == drill.progress.level}
        on.click={drill.choose_level(level)}
      >
        <span>{level.title}</span>
        <span class="stars">
          for star in 0..stars_to_pass {
            if star < stars { <span class="earned">"★"</span> } else { <span>"☆"</span> }
          }
        </span>
      </button>
    }
  </nav>
}
