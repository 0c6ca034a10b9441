// The Jones polynomial, which no move of a real rope can change. The tests use it as a judge that
// knows nothing of loops or overlaps. It's worked out at one value of t, modulo a prime.
import ./tangle { Tangle }

const prime = 2_147_483_647
const root_t = 16_807
const inverse_root_t = 1_407_677_000

fn times(a: Int, b: Int) -> Int { (a * b).floor_mod(prime) }

// The value of a polynomial in t, whose terms are each a coefficient and a power.
fn value_of(terms: [(Int, Int)]) -> Int {
  var total = 0
  for (coefficient, power) in terms {
    var term = coefficient
    for _ in 0..2 * power.abs() {
      term = times(term, if power > 0 { root_t } else { inverse_root_t })
    }

    total += term
  }

  total.floor_mod(prime)
}

// These are from the knot tables.
pub const right_overhand_jones = value_of([(1, 1), (1, 3), (-1, 4)])
pub const left_overhand_jones = value_of([(1, -1), (1, -3), (-1, -4)])
pub const figure_eight_jones = value_of([(1, -2), (-1, -1), (1, 0), (-1, 1), (1, 2)])

// Cuts the rope at each crossing, and sums over both ways of joining the four ends. Piece k of the
// rope has the ends 2k and 2k + 1, and a state gives the far end of each end that's still loose.
pub fn jones(tangle: Tangle) -> Int {
  cuts = tangle.crossings.flat_map(crossing => [crossing.over_at, crossing.under_at]).sorted()
  var states = Map.of_pairs([(List.filled_by(2 * cuts.size + 2, end => end ^ 1), 1)])
  for crossing in tangle.crossings {
    over = 2 * cuts.count(cut => cut < crossing.over_at) + 1
    under = 2 * cuts.count(cut => cut < crossing.under_at) + 1
    x = if crossing.hand is :right { root_t } else { inverse_root_t }
    ways = [
      (-x, [(over, under + 1), (under, over + 1)]),
      (-times(x, x), [(over, under), (over + 1, under + 1)]),
    ]

    var next = Map<List<Int>, Int>()
    for state, weight in states {
      for (factor, joins) in ways {
        var far = copy state, term = times(weight, factor)
        for (a, b) in joins {
          (far_a, far_b) = (far[a], far[b])
          if far_a == b { term = times(term, -root_t - inverse_root_t) }
          far[far_a] = far_b
          far[far_b] = far_a
          far[a] = -1
          far[b] = -1
        }

        next.get_or_insert(far, 0) += term
      }
    }

    states = Map.of_pairs(next.map((state, weight) => (copy state, weight.floor_mod(prime))))
  }

  states.values().sum().floor_mod(prime)
}
