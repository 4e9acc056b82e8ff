// The dialog in which a new duel is set up.
import widgets/dialog
import ../board/board { Board }
import ../board/scene { Scene }
import ../rules/doodle { doodle }
import ../rules/gallery { Exhibit }
import ../rules/picture { Picture }
import ./game

pub fn random_doodle() -> Picture { doodle(Random.below(1_000_000_000)) }

pub view Setup(on.start, on.close) {
  var doodle = random_doodle()
  var chosen = game.duel.start

  fn shuffle() {
    @doodle = random_doodle()
    @chosen = @doodle
  }

  live is_exhibit = Exhibit.all.any(exhibit => exhibit.picture() == game.duel.start)

  <dialog.Dialog class="setup" aria-label="New duel" on.close={on.close()}>
    <h2>"New duel"</h2>
    <div class="pictures" role="group" aria-label="Picture">
      for exhibit in Exhibit.all {
        <Tile title={exhibit.title} picture={exhibit.picture()} chosen={edit @chosen}/>
      }
      <Tile title="Random" picture={@doodle} chosen={edit @chosen}/>
      if not @is_exhibit {
        <Tile title="Same again" picture={game.duel.start} chosen={edit @chosen}/>
      }
    </div>
    <footer>
      <button on.click={shuffle()}>"Shuffle the random one"</button>
      <button class="end" on.click={on.close()}>"Cancel"</button>
      <button
        class="primary"
        on.click={
          game.begin(@chosen)
          on.start()
        }
      >
        "Start"
      </button>
    </footer>
  </dialog.Dialog>
}

view Tile(title: Str, picture: Picture, edit chosen: Picture) {
  <button class="plain picture" aria-pressed={@chosen == picture} on.click={@chosen = picture}>
    <Board scene={Scene.preview(picture)} class="thumbnail" aria-hidden="true"/>
    {title}
  </button>
}
