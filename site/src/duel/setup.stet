// The dialog in which a new duel is set up.
import icons { Icon }
import widgets/dialog
import ../board/board { Board }
import ../board/scene { Scene }
import ../rules/doodle { random_doodle }
import ../rules/gallery { Exhibit }
import ../rules/grid { Paint }
import ../rules/picture { Picture }
import ../rules/rival { Level }
import ../screens
import ../studio/sketchbook
import ./game
import ./home
import ./players { Players }
import ./seats { Seats }

pub data Offer { picture: Picture, is_from_link: Bool = false }

pub view Setup(offer: Offer, on.close) {
  // A picture that has no tile of its own takes the random one's.
  var doodle = if has_tile(offer.picture) { random_doodle() } else { offer.picture }
  var chosen = offer.picture
  var players = first_players()

  task catch_up { _ = home.catch_up() }

  fn shuffle() {
    @doodle = random_doodle()
    @chosen = @doodle
  }

  <dialog.Dialog class="setup" aria-label="New duel" on.close={on.close()}>
    <h2>"New duel"</h2>
    if shows_warning(@players) {
      <p class="at-stake">"Start ends your unfinished duel."</p>
    }
    <div class="pictures" role="group" aria-label="Picture">
      for exhibit in Exhibit.all {
        <Tile title={exhibit.title} picture={exhibit.picture()} chosen={edit @chosen}/>
      }
      <Tile title={spare_title(@doodle, offer)} picture={@doodle} chosen={edit @chosen}/>
      <Tile title="Your drawing" picture={sketchbook.picture} chosen={edit @chosen}/>
    </div>
    <PlayerPicker players={edit @players}/>
    <footer>
      <button on.click={shuffle()}><Icon name={icons.dices}/>"Shuffle"</button>
      <button class="end" on.click={on.close()}>"Cancel"</button>
      <button class="primary" on.click={if begin_or_warn(@chosen, @players) { on.close() }}>
        "Start"
      </button>
    </footer>
  </dialog.Dialog>
}

// The dialog first offers the opponent and the bucket of the screen that it's opened on.
fn first_players() -> Players {
  if screens.current != :by_link { return :here(home.seats) }
  :by_link(game.by_link?.side else home.seats.side)
}

// Returns false if catching up finds a duel that there was no warning of, which brings the warning.
fn begin_or_warn(picture: Picture, players: Players) -> Bool {
  claim before home.replace_unasked(_, _) {
    shows_warning(_) returned true or home.is_clear_for_new_duel()
  }

  if players is :here(_) and not shows_warning(players) {
    _ = home.catch_up()
    if home.new_duel_would_end_unfinished() { return false }
  }

  game.begin_unasked(picture, players)
  true
}

fn shows_warning(players: Players) -> Bool {
  players is :here(_) and home.new_duel_would_end_unfinished()
}

fn has_tile(picture: Picture) -> Bool {
  picture == sketchbook.picture or Exhibit.all.any(exhibit => exhibit.picture() == picture)
}

fn spare_title(shown: Picture, offer: Offer) -> Str {
  if shown != offer.picture { return "Random" }
  if offer.is_from_link { "From the link" } else { "Same again" }
}

view Tile(title: Str, picture: Picture, edit chosen: Picture) {
  // The focus begins on the chosen tile, and doesn't follow the choice away from Shuffle.
  var is_first_choice = @chosen == picture

  <button
    class="plain picture"
    aria-pressed={@chosen == picture}
    autofocus={@is_first_choice}
    on.click={@chosen = picture}
  >
    <Board scene={Scene.preview(picture)} class="thumbnail" aria-hidden="true"/>
    {title}
  </button>
}

view PlayerPicker(edit players: Players) {
  // The bucket that was chosen outlasts any change of opponent.
  live side = match @players {
    :here(seats) => seats.side
    :by_link(side) => side
  }

  live opponents: List<Players> = Level.all.map(level => :here(Seats { rival: level, side: @side }))
    + [:here(Seats { rival: none, side: @side }), :by_link(@side)]

  <div class="players">
    <div>
      <h3 id="opponent">"Opponent"</h3>
      <div class="segmented" role="group" aria-labelledby="opponent">
        for position, choice in @opponents key position {
          <button aria-pressed={@players == choice} on.click={@players = choice}>
            {opponent_title(choice)}
          </button>
        }
      </div>
      <p class="muted">{describe(@players)}</p>
    </div>
    if @players.side() is not none {
      <div>
        <h3 id="side">"Your bucket"</h3>
        <div class="segmented" role="group" aria-labelledby="side">
          for paint in Paint.all {
            <button
              aria-pressed={@side == paint}
              on.click={if @side != paint { @players = @players.swapped() }}
            >
              {paint.title}
            </button>
          }
        </div>
        <p class="muted">
          if @side == :red { "You edit first." } else { "You edit last." }
        </p>
      </div>
    }
  </div>
}

fn opponent_title(players: Players) -> Str {
  :here(seats) = players else return "By link"
  seats.rival?.title else "A friend"
}

fn describe(players: Players) -> Str {
  :here(seats) = players else return "Send a friend a link after each edit."
  match seats.rival {
    some(:doodler) => "Easy. It plays whatever catches its eye."
    some(:inker) => "Fair. It grabs the most that it can right now."
    some(:master) => "Hard. It thinks through to the last edit."
    none => "Take turns on this screen."
  }
}
