// A duel by link in the form that the browser keeps.
import json { Json }
import ../rules/grid { Paint }
import ../rules/link { Link }
import ../rules/link_duel { LinkDuel }

data SavedLinkDuel { code: Text, side: Paint, stamp: Int, is_hidden: Bool }
SavedLinkDuel is Json { is_saved = true }

pub proof fn gives_back_its_duel(kept: LinkDuel) { claim resume(save_of(kept)) == kept }

pub fn save_of(kept: LinkDuel) -> Text {
  json.encode(SavedLinkDuel {
    code: kept.link().code(),
    side: kept.side,
    stamp: kept.stamp,
    is_hidden: kept.is_hidden,
  })
}

pub fn resume(save: Str) -> LinkDuel? {
  SavedLinkDuel { code, side, stamp, is_hidden } = try json.try_decode<SavedLinkDuel>(save)
  Link { id, duel } = try Link.read(code)
  LinkDuel { id, duel, side, stamp, is_hidden }
}
