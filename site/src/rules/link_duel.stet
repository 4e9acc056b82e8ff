// A duel by link as one browser knows it, and what a link or an edit may change about that.
import ./duel { Duel }
import ./grid { Paint, Pixel }
import ./link { DuelId, Link }

// This browser holds the bucket on `side`. The duel that was started or edited last has the highest
// stamp.
pub data LinkDuel { key id: DuelId, duel: Duel, side: Paint, stamp: Int, is_hidden: Bool = false }

// No edit has been taken back or changed, and nor has the picture or the bucket.
pub spec fn LinkDuel.grows_from(self, earlier: LinkDuel) -> Bool {
  @id == earlier.id
    and @side == earlier.side
    and @duel.start == earlier.duel.start
    and earlier.duel.edits.is_prefix_of(@duel.edits)
}

// A duel that's new to this browser.
pub fn LinkDuel.from_link(link: Link, stamp: Int) -> LinkDuel {
  claim result.link() == link and result.side == link.side() and not result.is_hidden

  LinkDuel { id: link.id, duel: link.duel, side: link.side(), stamp }
}

pub fn LinkDuel.link(self) -> Link { Link { id: @id, duel: @duel } }

// The list's groups, in their order.
pub type Stage = your_turn | waiting | over

pub fn LinkDuel.stage(self) -> Stage {
  turn = @duel.turn() else return :over
  if turn == @side { :your_turn } else { :waiting }
}

// The friend has to be told when it's their turn, or when this side has made the last edit.
pub fn LinkDuel.has_link_to_send(self) -> Bool {
  claim result == (@stage() == :waiting or (@duel.is_over() and @side == :blue))

  @link().side() != @side
}

// Returns false if it's the friend's turn, or the edit is refused.
pub fn LinkDuel.play(edit self, pixel: Pixel, stamp: Int) -> Bool {
  claim result == old (@duel.turn() == @side and @duel.refusal(pixel) is none)
  claim @grows_from(old self) and @is_hidden == old @is_hidden
  claim if result {
    @duel.edits == old @duel.edits + [pixel] and @stamp == stamp and @has_link_to_send()
  } else {
    identical(self, old self)
  }

  if @stage() != :your_turn or not @duel.play(pixel) { return false }
  @stamp = stamp
  true
}

// How a link's duel compares with the known one. Edits are numbered from 1.
pub type Finding = new_edits | no_new_edit | differs(number: Int) | other_picture

fn compare(known: Duel, sent: Duel) -> Finding {
  claim (result == :other_picture) == (sent.start != known.start)
  claim match result {
    :new_edits => known.edits.is_prefix_of(sent.edits) and known.edits.size < sent.edits.size
    :no_new_edit => sent.edits.is_prefix_of(known.edits)
    :differs(number) => 1 <= number <= min(known.edits.size, sent.edits.size)
      and known.edits[number - 1] != sent.edits[number - 1]
      and known.edits[..number - 1] == sent.edits[..number - 1]
    :other_picture => true
  }

  if sent.start != known.start { return :other_picture }
  for i in 0..min(known.edits.size, sent.edits.size) {
    if known.edits[i] != sent.edits[i] { return :differs(i + 1) }
  }

  if known.edits.size < sent.edits.size { :new_edits } else { :no_new_edit }
}

// Opens a link to this duel.
pub fn LinkDuel.take_in(edit self, sent: Duel, stamp: Int) -> Finding {
  claim result == compare(old @duel, sent) and @grows_from(old self)
  claim self == match result {
    :new_edits => LinkDuel { ..old self, duel: sent, stamp, is_hidden: false }
    :no_new_edit | :differs(_) => LinkDuel { ..old self, is_hidden: false }
    :other_picture => old self
  }

  finding = compare(@duel, sent)
  if finding != :other_picture { @is_hidden = false }
  if finding == :new_edits {
    @duel = sent
    @stamp = stamp
  }

  finding
}

// The duels that aren't hidden, by stage, and in each stage the last one started or edited first.
pub fn listed(duels: [LinkDuel]) -> List<LinkDuel> {
  claim is_permutation(result, duels.filter(kept => not kept.is_hidden))
  claim every i in 1..result.size {
    (above, below) = (result[i - 1], result[i])
    Int(above.stage()) < Int(below.stage())
      or (above.stage() == below.stage() and above.stamp >= below.stamp)
  }

  duels.filter(kept => not kept.is_hidden).sorted_by(kept => (Int(kept.stage()), -kept.stamp))
}
