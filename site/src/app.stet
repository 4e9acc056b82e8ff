import ./board/board { Board }
import ./board/scene { Scene }
import ./rules/gallery { Exhibit }

view Page() {
  <main>
    <h1>"One Missing Pixel"</h1>
    <Board
      scene={Scene.preview(Exhibit.cottage.picture())}
      class="sheet"
      role="img"
      aria-label="The drawing"
    />
  </main>
}
