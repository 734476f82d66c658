// Why every bound in the ledger is true.
part of ledger

spec fn Cell.holds<n>(self, hand: Hand, size: Int) -> Bool {
  opaque

  @as_mover.bounds().hold(hand, :ideal(size)) and @as_rival.bounds().hold(:ideal(size), hand)
}

spec fn row_holds<n>(cells: [Cell<n>], hand: Hand) -> Bool {
  every size, cell in cells { cell.holds(hand, size) }
}

inline spec fn Row.end(self) -> Int { @start + @length }

spec fn Layer.is_sound<n>(self, hands: [Hand]) -> Bool {
  @rows.size <= hands.size
    and (every position, row in @rows {
      row.end() <= @cells.size and every at in Int(row.start)..row.end() {
        @cells[at].holds(hands[position], at - row.start)
      }
    })
    and (every a in 0..@rows.size {
      every b in 0..@rows.size {
        a == b or @rows[a].end() <= @rows[b].start or @rows[b].end() <= @rows[a].start
      }
    })
    and pairs_hold(@pairs, hands)
}

spec fn pairs_hold(pairs: KeyTable<Bounds, 1>, hands: [Hand]) -> Bool {
  every key: [u64; 1] {
    every bounds: Bounds {
      if pairs.holds(key, bounds) {
        mover_of(key) < hands.size
          and rival_of(key) < hands.size
          and bounds.hold(hands[mover_of(key)], hands[rival_of(key)])
      }
    }
  }
}

spec fn mover_of(key: [u64; 1]) -> Int {
  opaque

  claim result >= 0

  Int(key[0] >> 33)
}

spec fn rival_of(key: [u64; 1]) -> Int {
  opaque

  claim result >= 0

  Int((key[0] & 0xffff_ffff) >> 1)
}

spec fn Layer.has_place_for<n>(self, shape: Shape, hands: [Hand]) -> Bool {
  @is_sound(hands) and shape.is_in(hands) and not shape.is_ideal()
}

pub proof fn Ledger.stays_sound<n>(self, hands: [Hand], more: [Hand]) {
  about @is_sound(hands), extends(more, hands)
  claim if @is_sound(hands) and extends(more, hands) { @is_sound(more) }
}

// `raised` is `low * later / size`, rounded up.
proof fn passed_on(hand: Hand, size: Int, low: Int, later: Int, raised: Int) {
  require 1 <= size <= later, raised * size < low * later + size
  claim if low <= wins(hand, :ideal(size)) { raised <= wins(hand, :ideal(later)) }

  chance_never_falls(hand, size, later)
}

proof fn few_to_move(mover: Shape, rival: Shape, hands: [Hand]) {
  spec are_known = mover.is_in(hands) and rival.is_in(hands) and rival.size() >= 2
  spec lost = mover.size() * rival.size() - wins(mover.hand(hands), rival.hand(hands))
  claim if are_known and 2 <= mover.size() <= 3 { lost == rival.wins_against(mover.size() - 1) }
  claim if are_known and mover.size() == 4 {
    lost
      == if mover.wins_against(3) < 8 {
        rival.wins_against(3)
      } else if mover.wins_against(2) == 0 {
        2 * rival.wins_against(2)
      } else {
        min(2 * rival.wins_against(2), rival.wins_against(3))
      }
  }

  if not are_known { return }
  two_or_three_to_move(rival.hand(hands))
  if mover.size() == 4 {
    four_to_move(mover.hand(hands), rival.hand(hands))
    four_to_move(mover.hand(hands), :ideal(3))
    against_two(mover.hand(hands))
    two_or_three_to_move(:ideal(3))
  }
}

proof fn is_power_below(size: Int, power: Int) {
  require 2 <= size < 1 << 63, power == 1 << ((size - 1).bit_width() - 1)
  claim power == power_below(size)

  shift_is_power((size - 1).bit_width() - 1)
  powers_are_apart(power, power_below(size))
}

proof fn shift_is_power(bits: Int) {
  require bits >= 0
  claim is_power(1 << bits)

  if bits > 0 { shift_is_power(bits - 1) }
}
