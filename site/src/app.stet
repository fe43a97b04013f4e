import ./level_picker { LevelPicker }
import ./panel { Panel }
import ./stage { Stage }

view Page() {
  <div class="app dark">
    <header>
      <h1>"Will it leave the mold?"</h1>
      <LevelPicker/>
    </header>
    <main><Stage/><Panel/></main>
  </div>
}
