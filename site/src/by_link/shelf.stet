// This browser's duels by link. Each has its own key, so that no save can cost another duel.
//
// A change starts from what's saved now, since this tab may have missed another's. It only shows
// once it's saved too, or a reload would take back an edit that a friend may already have.
import storage
import widgets/toasts
import ../comeback
import ../rules/duel { Duel }
import ../rules/grid { Paint, Pixel }
import ../rules/link { DuelId, Link, id_count }
import ../rules/link_duel { Finding, LinkDuel }
import ../rules/picture { Picture }
import ./saved { resume, save_of }

const prefix = "link_duel/"

pub var all = read_all()
live other_tabs = storage.watch(prefix, on.outside_change: catch_up())

// No duel by link is one tab's own, so catching up on waking does for Back and Forward too.
live comebacks = comeback.watch(on.wake: catch_up())

fn catch_up() {
  seen = replace(edit @all, read_all())

  // Storage has no lock, so of two links that were opened at once, the older may be saved last.
  for id, earlier in seen {
    if @all.get(id) is some(now) and now.duel.edits.size < earlier.duel.edits.size {
      _ = take_in(earlier.link())
    }
  }
}

fn read_all() -> Map<DuelId, LinkDuel> {
  ids = Storage.keys(:local).filter_map(key => DuelId.of(try key.strip_prefix(prefix)?.to_int()))
  Map.of(ids.filter_map(id => load(id)), kept => (kept.id, kept))
}

fn load(id: DuelId) -> LinkDuel? {
  kept = try resume(try Storage.get(:local, "{prefix}{id}"))
  if kept.id == id { kept } else { none }
}

fn save(kept: LinkDuel) -> Bool {
  if not Storage.set(:local, "{prefix}{kept.id}", save_of(kept)) {
    toasts.show("This browser couldn't save that, so nothing has changed.", kind: :error)
    return false
  }

  @all[kept.id] = kept
  true
}

spec fn only_gains(saved: LinkDuel?, now: LinkDuel) -> Bool {
  if saved is some(earlier) { now.grows_from(earlier) } else { true }
}

fn next_stamp() -> Int { (@all.map((_, kept) => kept.stamp).max() else 0) + 1 }

// Returns none if the new duel couldn't be saved.
pub fn begin(picture: Picture, side: Paint) -> DuelId? {
  claim before save(now) { last load(now.id) returned none }

  loop {
    id = Random.below(id_count)
    if load(id) is not none { continue }
    is_saved = save(LinkDuel { id, duel: Duel(picture), side, stamp: next_stamp() })
    return if is_saved { id } else { none }
  }
}

// The edit is only made on the duel that its player saw.
pub fn play(seen: LinkDuel, pixel: Pixel) {
  claim before save(now) { last load(now.id) returned saved and only_gains(saved, now) }

  var kept = load(seen.id) else return catch_up()
  if kept.duel != seen.duel { return catch_up() }
  if kept.play(pixel, next_stamp()) { _ = save(kept) }
}

// Returns none if what the link brings couldn't be saved.
pub fn take_in(link: Link) -> Finding? {
  claim before save(now) { last load(now.id) returned saved and only_gains(saved, now) }

  known = load(link.id) else {
    return if save(LinkDuel.from_link(link, next_stamp())) { :new_edits } else { none }
  }

  var kept = copy known
  finding = kept.take_in(link.duel, next_stamp())
  if kept == known or save(kept) { finding } else { none }
}

pub fn hide(id: DuelId) {
  claim before save(now) { last load(now.id) returned saved and only_gains(saved, now) }

  kept = load(id) else return catch_up()
  _ = save(LinkDuel { ..kept, is_hidden: true })
}
