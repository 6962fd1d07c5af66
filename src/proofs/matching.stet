// Why `arrange` only gives up on a group that can't be cut.
part of matching

spec fn none_fit(roll: Roll, pieces: [Piece], from: Int, to: Int) -> Bool {
  every shift in from..to { not all_fit(roll, pieces, shift) }
}

proof fn overhang_lasts(roll: Roll, pieces: [Piece], at: Int, repeat: Length, shift: Int) {
  require roll.repeat.across == repeat, 0 <= at < pieces.size
  require (shift + pieces[at].place.across).floor_mod(repeat) + pieces[at].size.across > roll.width
  claim none_fit(
    roll,
    pieces,
    shift,
    shift + repeat - (shift + pieces[at].place.across).floor_mod(repeat),
  )

  spec left = (shift + pieces[at].place.across).floor_mod(repeat)
  prove every later in shift..shift + repeat - left { not all_fit(roll, pieces, later) } by {
    prove (later + pieces[at].place.across).floor_mod(repeat) == left + later - shift
  }
}

proof fn one_repeat_is_enough(roll: Roll, pieces: [Piece], repeat: Length, from: Int, shift: Int) {
  require roll.repeat.across == repeat, none_fit(roll, pieces, from, from + repeat)
  claim not all_fit(roll, pieces, shift)

  spec near = from + (shift - from).floor_mod(repeat)
  prove not all_fit(roll, pieces, near)
  prove every piece in pieces {
    (near + piece.place.across).floor_mod(repeat) == (shift + piece.place.across).floor_mod(repeat)
  }
}
