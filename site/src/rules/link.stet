// What one player sends the other: a whole duel so far, as a short text.
import codec
import ./code { decode, encode, is_code_of }
import ./draft { Draft }
import ./duel { Duel, author, replay }
import ./grid { Paint, Pixel, column, find, pixel_count, row }

// Ids are picked at random, and tell apart duels on the same picture.
pub const id_count = 1_000_000_000_000_000
pub type DuelId = Int where 0 <= it < id_count

pub data Link { id: DuelId, duel: Duel }

// The bucket that the link is for.
pub fn Link.side(self) -> Paint {
  claim result == (@duel.turn() else Paint.red)

  author(@duel.edits.size)
}

// The id, the edits and the picture's code, with dashes between them. The picture is last because
// its ink has a fixed length, so a code that's cut short can't pass for an earlier turn's.
spec fn Link.has_code(self, code: [u8]) -> Bool {
  (id, some(rest)) = code.cut('-') else return false
  (edits, some(picture)) = rest.cut('-') else return false
  parsed_int(id) == Int(@id)
    and are_edits(@duel.edits, edits)
    and is_code_of(Draft.of(@duel.start), picture)
}

// Each edit is a byte for its column and one for its row.
spec fn are_edits(edits: [Pixel], hex: [u8]) -> Bool {
  codec.hex_decoded(hex) is some(bytes)
    and bytes.size == 2 * edits.size
    and every i in 0..edits.size {
      bytes[2 * i] == column(edits[i]) and bytes[2 * i + 1] == row(edits[i])
    }
}

// A link gives exactly its sender's picture and edits.
pub proof fn gives_back_its_duel(link: Link) { claim Link.read(link.code()) == link }

pub proof fn is_refused_if_cut_short(link: Link, cut: Str) {
  claim if cut.size < link.code().size and link.code().starts_with(cut) { Link.read(cut) is none }

  code = link.code()
  parts_three(code, '-')

  // Both would have six parts, so they'd share their last dash, and the ink after it.
  if code.starts_with(cut) and is_whole(cut) {
    (head, ink) = (cut.cut_last('-').0, cut.cut_last('-').1 else "")
    prove cut.bytes == head.bytes + ['-'] + ink.bytes and not ink.has('-')
    parts_join(head, '-', ink)
    longer = code.bytes[head.size + 1..]
    prove code.bytes == head.bytes + ['-'] + longer
    parts_join(head, '-', longer)
    parts_three(longer, '-')
    prove longer.parts('-') == [longer]
  }
}

spec fn is_whole(code: [u8]) -> Bool {
  [_, _, _, _, _, ink] = code.parts('-') else return false
  ink.size == pixel_count / 4
}

pub fn Link.code(self) -> Text {
  claim @has_code(result)

  "{@id}-{encode_edits(@duel.edits)}-{encode(@duel.start)}"
}

// Returns none for any text that isn't a link's code, or whose edits break the rules.
pub fn Link.read(code: Str) -> Link? {
  claim every link: Link {
    if link.has_code(code) { result == link }
  }

  claim if result is not none { is_whole(code) }
  claim never panics

  proof parts_three(code, '-')
  (id, some(rest)) = code.cut('-') else return none
  (edits, some(picture)) = rest.cut('-') else return none
  Link {
    id: try DuelId.of(try id.to_int()),
    duel: try replay(try decode(picture), try decode_edits(edits)),
  }
}

fn encode_edits(edits: [Pixel]) -> Text {
  claim are_edits(edits, result) and not result.has('-')

  var bytes = List<u8>()
  for done, pixel in edits {
    invariant every i in 0..done {
      bytes[2 * i] == column(edits[i]) and bytes[2 * i + 1] == row(edits[i])
    }

    bytes.push(u8(column(pixel)))
    bytes.push(u8(row(pixel)))
  }

  codec.hex(bytes)
}

fn decode_edits(hex: Str) -> List<Pixel>? {
  claim every edits: List<Pixel> {
    if are_edits(edits, hex) { result == edits }
  }

  claim never panics

  bytes = try codec.from_hex(hex)
  if bytes.size % 2 != 0 { return none }
  var edits = List<Pixel>()
  for i in 0..bytes.size / 2 { edits.push(try find(bytes[2 * i], bytes[2 * i + 1])) }
  edits
}
