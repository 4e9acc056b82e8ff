// Links that carry a whole picture or a whole duel, so that there's no need for a server.
import browser
import router
import widgets/toasts
import ./by_link/shelf
import ./copier { Copier }
import ./duel/consent
import ./duel/home
import ./rules/code { decode, encode }
import ./rules/duel { Duel }
import ./rules/link { Link }
import ./rules/picture { Picture }
import ./screens

fn address(query: Str) -> Text { "{window.location.origin}{window.location.pathname}?{query}" }

pub fn address_of(link: Link) -> Text { address("duel={link.code()}") }

pub action copy_picture_link(picture: Picture) {
  skip if running

  if await Copier.write(address("picture={encode(picture)}")) is :copied {
    toasts.show("Copied a link to this picture.", kind: :success)
  } else {
    toasts.show("This browser wouldn't copy the link.", kind: :error)
  }
}

// Opens the address's picture, or returns it if the person has to be asked first.
pub fn follow_picture_link() -> Picture? {
  claim before home.replace_unasked(_, _) { home.is_clear_for_new_duel() }

  code = try router.query("picture")

  // Otherwise a reload would follow the link again.
  router.replace("?")
  picture = decode(code) else {
    toasts.show("That link's picture is damaged, so it wasn't opened.", kind: :error)
    return none
  }

  screens.show(:duel)
  _ = home.catch_up()
  if home.new_duel_would_end_unfinished() { return picture }
  home.replace_unasked(Duel(picture), home.seats)
  none
}

// Opens the address's duel, if it has one.
pub fn follow_duel_link() {
  claim home.replace_unasked never called and consent.play_or_ask never called

  code = router.query("duel") else return
  router.replace("?")
  link = Link.read(code) else return say_damaged()
  finding = shelf.take_in(link) else return
  match finding {
    :new_edits => {}
    :no_new_edit => toasts.show("That link has no new edit.")
    :differs(number) =>
      toasts.show("That link differs from your duel at edit {number}.", kind: :warning)
    :other_picture => return say_damaged()
  }

  screens.show_by_link(link.id)
}

fn say_damaged() {
  toasts.show("That link's duel is damaged, so it wasn't opened.", kind: :error)
}
