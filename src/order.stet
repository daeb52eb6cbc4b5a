// Paints what one run asks for: some fees, and some limits on damage.
import ./fees { Dollars, Fee }
import ./limits { Limit, Survey, is_within }
import ./program { Program }
import ./sitting { Sitting, commission }

// One item of an order, as it was painted. It has a limit if that's how its fee was found.
pub data Piece { fee: Fee, limit: Limit?, sitting: Sitting }

pub data Declined { fee: Fee }

// Returns a piece for each fee that's offered, and then one for each limit.
pub fn fill(program: Program, offers: [Fee], wanted: [Limit]) -> List<Piece> fails Declined {
  claim if succeeds {
    result.size == offers.size + wanted.size
      and (every at, fee in offers { result[at].fee == fee and result[at].limit is none })
      and (every at, limit in wanted { result[offers.size + at].limit == limit })
  }

  // Each piece is just what its fee gives alone.
  claim if succeeds {
    every piece in result { identical(piece.sitting, commission(program, piece.fee)) }
  }

  // A limit's piece is within it, and no lower fee gives one that is.
  claim if succeeds {
    every piece in result {
      if piece.limit is some(limit) { is_within(piece.sitting.damage, limit) }
    }
  }

  claim if succeeds {
    every piece in result {
      every cents in 0..piece.fee.units {
        if piece.limit is some(limit) and commission(program, Dollars.units(cents)) returns other {
          not is_within(other.damage, limit)
        }
      }
    }
  }

  // Only a fee that's below the cheapest sketch is declined, and it's the first of those.
  spec cheapest = program.cheapest_price()
  claim fails == offers.any(fee => 1000 * fee.units < cheapest)
  claim if fails Declined { fee: declined } {
    offers.first_where(fee => 1000 * fee.units < cheapest) == declined
  }

  var pieces = List<Piece>()
  for fee in offers {
    done = commission(program, fee) catch _ { fail Declined { fee } }
    pieces.push(Piece { fee, limit: none, sitting: done })
  }

  var survey = Survey(program)
  for limit in wanted {
    fee = survey.lowest_fee(limit)
    done = commission(program, fee) catch _ { never }
    pieces.push(Piece { fee, limit, sitting: done })
  }

  pieces
}
