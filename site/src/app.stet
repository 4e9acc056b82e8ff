// One Missing Pixel is a duel between two paint buckets. README.md has its rules.
import ./duel/screen { DuelScreen }
import ./duel/setup { Setup }

view Page() {
  var is_setting_up = false

  <div class="page">
    <header>
      <h1>"One Missing Pixel"</h1>
      <button class="end" on.click={@is_setting_up = true}>"New duel"</button>
    </header>
    <main><DuelScreen/></main>
    if @is_setting_up {
      <Setup on.start={@is_setting_up = false} on.close={@is_setting_up = false}/>
    }
  </div>
}
