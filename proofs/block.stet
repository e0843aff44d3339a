// Why the quick tests of a frame's opening never rule out a piece that can be repaired.

part of block

proof fn opening_fits(opening: u64, sent: u64, piece: Piece) {
  require (opening ^ sent).count_ones() <= 2, sent == piece.heading.as_number() + piece.index
  claim may_be_for(opening, piece.heading.label.region) and may_bear(opening, piece.heading)

  fields_are_near(opening, sent)
  prove sent >> 53 == piece.heading.label.region
}

proof fn fields_are_near(a: u64, b: u64) {
  claim if (a ^ b).count_ones() <= 2 {
    has_at_most_two_ones((a >> 53) ^ (b >> 53)) and has_at_most_two_ones((a >> 5) ^ (b >> 5))
  } by bits
}
