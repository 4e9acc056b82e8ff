// The dialog in which a new duel is set up.
import icons { Icon }
import widgets/dialog
import ../board/board { Board }
import ../board/scene { Scene }
import ../rules/doodle { doodle }
import ../rules/gallery { Exhibit }
import ../rules/grid { Paint }
import ../rules/picture { Picture }
import ../rules/rival { Level }
import ../screens
import ../studio/sketchbook
import ./game
import ./home
import ./seats { Seats }

pub fn random_doodle() -> Picture { doodle(Random.below(1_000_000_000)) }

pub data Offer { picture: Picture, is_from_link: Bool = false }

pub view Setup(offer: Offer, on.close) {
  // A picture that has no tile of its own takes the random one's.
  var doodle = if has_tile(offer.picture) { random_doodle() } else { offer.picture }
  var chosen = offer.picture
  var seats = Seats { ..home.seats, side: game.by_link?.side else home.seats.side }
  var is_by_link = screens.current == :by_link

  task look_at_saves { _ = home.catch_up() }

  fn start() {
    // If a duel has turned up that there was no warning of, this press only brings the warning.
    if not @is_by_link and not shows_warning(@is_by_link) and home.has_unfinished() { return }
    game.begin(@chosen, if @is_by_link { :by_link(@seats.side) } else { :here(@seats) })
    on.close()
  }

  fn shuffle() {
    @doodle = random_doodle()
    @chosen = @doodle
  }

  <dialog.Dialog class="setup" aria-label="New duel" on.close={on.close()}>
    <h2>"New duel"</h2>
    if shows_warning(@is_by_link) {
      <p class="at-stake">"Start ends your unfinished duel."</p>
    }
    <div class="pictures" role="group" aria-label="Picture">
      for exhibit in Exhibit.all {
        <Tile title={exhibit.title} picture={exhibit.picture()} chosen={edit @chosen}/>
      }
      <Tile title={spare_title(@doodle, offer)} picture={@doodle} chosen={edit @chosen}/>
      <Tile title="Your drawing" picture={sketchbook.picture} chosen={edit @chosen}/>
    </div>
    <Players seats={edit @seats} is_by_link={edit @is_by_link}/>
    <footer>
      <button on.click={shuffle()}><Icon name={icons.dices}/>"Shuffle"</button>
      <button class="end" on.click={on.close()}>"Cancel"</button>
      <button class="primary" on.click={start()}>"Start"</button>
    </footer>
  </dialog.Dialog>
}

fn shows_warning(is_by_link: Bool) -> Bool { not is_by_link and home.is_any_unfinished }

fn has_tile(picture: Picture) -> Bool {
  picture == sketchbook.picture or Exhibit.all.any(exhibit => exhibit.picture() == picture)
}

fn spare_title(shown: Picture, offer: Offer) -> Str {
  if shown != offer.picture { return "Random" }
  if offer.is_from_link { "From the link" } else { "Same again" }
}

view Tile(title: Str, picture: Picture, edit chosen: Picture) {
  // The focus begins on the chosen tile, and doesn't follow the choice away from Shuffle.
  var is_first_choice = @chosen == picture

  <button
    class="plain picture"
    aria-pressed={@chosen == picture}
    autofocus={@is_first_choice}
    on.click={@chosen = picture}
  >
    <Board scene={Scene.preview(picture)} class="thumbnail" aria-hidden="true"/>
    {title}
  </button>
}

view Players(edit seats: Seats, edit is_by_link: Bool) {
  fn choose(rival: Level?) {
    @seats.rival = rival
    @is_by_link = false
  }

  <div class="players">
    <div>
      <h3 id="opponent">"Opponent"</h3>
      <div class="segmented" role="group" aria-labelledby="opponent">
        for level in Level.all {
          <button aria-pressed={not @is_by_link and @seats.rival == level} on.click={choose(level)}>
            {level.title}
          </button>
        }
        <button aria-pressed={not @is_by_link and @seats.rival is none} on.click={choose(none)}>
          "A friend"
        </button>
        <button aria-pressed={@is_by_link} on.click={@is_by_link = true}>"By link"</button>
      </div>
      <p class="muted">
        if @is_by_link { "Send a friend a link after each edit." } else { {describe(@seats.rival)} }
      </p>
    </div>
    if @is_by_link or @seats.rival is not none {
      <div>
        <h3 id="side">"Your bucket"</h3>
        <div class="segmented" role="group" aria-labelledby="side">
          for paint in Paint.all {
            <button aria-pressed={@seats.side == paint} on.click={@seats.side = paint}>
              {paint.title}
            </button>
          }
        </div>
        <p class="muted">
          if @seats.side == :red { "You edit first." } else { "You edit last." }
        </p>
      </div>
    }
  </div>
}

fn describe(rival: Level?) -> Str {
  match rival {
    some(:doodler) => "Easy. It plays whatever catches its eye."
    some(:inker) => "Fair. It grabs the most that it can right now."
    some(:master) => "Hard. It thinks through to the last edit."
    none => "Take turns on this screen."
  }
}
