// One Missing Pixel is a duel between two paint buckets. README.md has its rules.
import widgets/tabs
import ./duel/game
import ./duel/screen { DuelScreen }
import ./duel/setup { Setup }
import ./rules/picture { Picture }
import ./studio/sketchbook
import ./studio/studio { Studio }

table Screen | title: Str {
  duel       | "Duel"
  studio     | "Draw"
}

view Page() {
  var screen = Screen.duel

  // While the dialog for a new duel is open, this is the picture that it offers first.
  var offer: Picture? = none

  <div class="page">
    <header>
      <h1>"One Missing Pixel"</h1>
      <tabs.Tabs
        id="screens"
        aria-label="Screens"
        items={Screen.all}
        selected={@screen}
        on.select={@screen = value}
      >
        view label(item) { {item.title} }
      </tabs.Tabs>
      <button on.click={@offer = game.duel.start}>"New duel"</button>
    </header>
    <main>
      <tabs.Panel id="screens">
        match @screen {
          :duel => <DuelScreen/>
          :studio => <Studio on.duel={@offer = sketchbook.picture}/>
        }
      </tabs.Panel>
    </main>
    if @offer is some(offer) {
      <Setup
        offer={offer}
        on.start={
          @offer = none
          @screen = :duel
        }
        on.close={@offer = none}
      />
    }
  </div>
}
