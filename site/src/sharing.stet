// Links that carry a whole picture, so that there's no need for a server.
import browser
import router
import widgets/toasts
import ./duel/home
import ./rules/code { decode, encode }
import ./rules/picture { Picture }
import ./screens

pub action copy_link(picture: Picture) {
  skip if running

  link = "{window.location.origin}{window.location.pathname}?picture={encode(picture)}"
  if await Clipboard.write(link) {
    toasts.show("Copied a link to this picture.", kind: :success)
  } else {
    toasts.show("This browser wouldn't copy the link.", kind: :error)
  }
}

// Opens the address's picture, or returns it if the person has to be asked first.
pub fn follow_link() -> Picture? {
  claim before home.begin(_, _) { last home.has_unfinished() returned false }

  code = try router.query("picture")

  // Otherwise a reload would follow the link again.
  router.replace("?")
  picture = decode(code) else {
    toasts.show("That link's picture is damaged, so it wasn't opened.", kind: :error)
    return none
  }

  screens.show(:duel)
  if home.has_unfinished() { return picture }
  home.begin(picture, home.seats)
  none
}
