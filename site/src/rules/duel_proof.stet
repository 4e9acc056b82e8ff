// Why a duel can't get stuck. The sheet is cut into squares of three pixels by three, and an edit
// or a bucket only rules out the middle of its own square. There are more squares than those.
part of duel

const squares_across = side / 3

pub proof fn has_an_edit_until_over(duel: Duel) {
  claim duel.is_over() or any pixel: Pixel { duel.refusal(pixel) is none }

  taken = (duel.edits + [duel.picture.red, duel.picture.blue]).map(pixel => square_of(pixel))
  squares = range_list(0, edit_count + 2)
  if squares.first_where(square => not taken.has(square)) is some(free) {
    middle = at(free % squares_across * 3 + 1, free / squares_across * 3 + 1)
    prove every pixel: Pixel {
      if distance(pixel, middle) <= 1 { square_of(pixel) == free }
    }

    prove every pixel in duel.edits { taken.has(square_of(pixel)) }

    // So the middle of the free square can be edited.
    prove duel.is_over() or duel.refusal(middle) is none
  } else {
    pigeonhole(squares, square => square, taken)
  }
}

spec fn square_of(pixel: Pixel) -> Int { row(pixel) / 3 * squares_across + column(pixel) / 3 }
