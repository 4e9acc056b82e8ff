// Links that carry a whole picture, so that there's no need for a server.
import browser
import router
import widgets/toasts
import ./duel/game
import ./rules/code { decode, encode }
import ./rules/picture { Picture }

pub action copy_link(picture: Picture) {
  skip if running

  link = "{window.location.origin}{window.location.pathname}?picture={encode(picture)}"
  if await Clipboard.write(link) {
    toasts.show("Copied a link to this picture.", kind: :success)
  } else {
    toasts.show("This browser wouldn't copy the link.", kind: :error)
  }
}

// The picture is then taken out of the address, or a reload would start its duel again.
pub fn follow_link() {
  claim before game.begin(_, _) { last game.has_unfinished() returned false }

  code = router.query("picture") else return
  if decode(code) is some(picture) {
    game.begin(picture, game.seats)
  } else {
    toasts.show("That link's picture is damaged, so it wasn't opened.", kind: :error)
  }

  router.replace("?")
}
