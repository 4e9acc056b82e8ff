// One Missing Pixel is a duel between two paint buckets. README.md has its rules.
import ./duel/screen { DuelScreen }

view Page() {
  <div class="page">
    <header><h1>"One Missing Pixel"</h1></header>
    <main><DuelScreen/></main>
  </div>
}
