import ./panel { Panel }
import ./stage { Stage }

view Page() {
  <div class="app dark">
    <header>
      <h1>"Will it leave the mold?"</h1>
    </header>
    <main><Stage/><Panel/></main>
  </div>
}
