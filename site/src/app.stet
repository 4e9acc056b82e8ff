// One Missing Pixel is a duel between two paint buckets. README.md has its rules.
import icons { Icon }
import site
import widgets/dialog
import widgets/tabs
import widgets/toasts
import widgets/tooltips
import ./by_link/by_link { ByLink }
import ./by_link/shelf
import ./copier { BrowserCopier, Copier }
import ./duel/computer
import ./duel/game
import ./duel/home
import ./duel/last_played
import ./duel/screen { DuelScreen }
import ./duel/setup { Offer, Setup }
import ./help { Help }
import ./screens { Screen }
import ./sharing
import ./studio/sketchbook
import ./studio/studio { Studio, use_shortcut }
import ./wordmark { Wordmark }

const config = site.Config { base: "./" }

// Each of these claims that its save takes nothing back.
claim never uses shelf.save except [shelf.begin, shelf.play, shelf.take_in, shelf.hide]

// A duel by link only gains an edit that's aimed on it, or that comes from a link to it.
claim never uses shelf.play except [game.play_aimed]
claim never uses shelf.take_in except [sharing.follow_duel_link, shelf.catch_up]

// Claims about the Duel screen's duel name `replace_unasked`, so only catching up and a computer
// may go around that.
claim never uses last_played.replace_with except [home.replace_unasked]

claim never uses home.replace_in_this_tab except [
  home.replace_unasked,
  home.follow_saves,
  computer.play,
]

// The duel that was played last is only replaced after a check has found nothing at stake, after
// the player's yes, or under New duel's warning.
claim before last_played.replace_with(_) {
  (home.catch_up called and home.new_duel_would_end_unfinished() returned false)
    or home.saving_would_end_unfinished() returned false
    or dialog.confirm returned true
    or setup.shows_warning(_) returned true
}

with Copier = BrowserCopier {}

view Page() {
  var shows_help = false

  // While the dialog for a new duel is open, this is what it offers first.
  var offer: Offer? = none

  live picture = if screens.current == :studio { sketchbook.picture } else { game.duel.start }

  task open_link {
    sharing.follow_duel_link()
    if sharing.follow_picture_link() is some(linked) {
      @offer = Offer { picture: linked, is_from_link: true }
    }
  }

  <div class="page" on.keydown={if screens.current == :studio { use_shortcut(event) }}>
    <header>
      <h1><Wordmark/></h1>
      <tabs.Tabs
        id="screens"
        aria-label="Screens"
        items={Screen.all}
        selected={screens.current}
        on.select={screens.show(value)}
      >
        view label(item) { {item.title} }
      </tabs.Tabs>
      <button
        class="icon"
        aria-label="Copy a link to this picture"
        data-tip="Copy a link to this picture"
        on.click={sharing.copy_picture_link(@picture)}
      >
        <Icon name={icons.link}/>
      </button>
      <button
        class="icon"
        aria-label="How to play"
        data-tip="How to play"
        on.click={@shows_help = true}
      >
        <Icon name={icons.circle_question_mark}/>
      </button>
      <button on.click={@offer = Offer { picture: game.duel.start }}>"New duel"</button>
    </header>
    <main>
      <tabs.Panel id="screens">
        match screens.current {
          :duel => <DuelScreen/>
          :studio => <Studio on.duel={@offer = Offer { picture: sketchbook.picture }}/>
          :by_link => <ByLink/>
        }
      </tabs.Panel>
    </main>
    if @offer is some(offer) { <Setup offer={offer} on.close={@offer = none}/> }
    if @shows_help { <Help on.close={@shows_help = false}/> }
    <dialog.ConfirmDialog/>
    <toasts.ToastList/>
    <tooltips.Tooltips/>
  </div>
}
