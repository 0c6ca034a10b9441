import ./ropes { figure_eight, laid, wandered }

test "the map shows the rope, its gaps and the crossings' numbers" {
  expect draw(laid(figure_eight), Spot { column: 6, row: 6 }).join("\n") == """
    ##### thistles ######## clover ####### buttercups #####
    ##  ·   ·   ·   ·   ·   ·   ·   ·   ·   ·   ·   ·    ##      north
    ##                                                   ##   west + east
    ##  ·   ·   ·   ·   ·   ╭───────────╮   ·   ·   ·    ##      south
    ##                      ╵3          │                ##
    ##  ·   ·   ·   ╭───────────╮   ·   │   ·   ·   ·    ##   T  the tree
    ##              ╵2      ╷1  ╵4      │                ##   R  the rabbit
    ##  T────────────────── │ ──────────╯   ·   ·   ·    ##
    ##              ╷       │   ╷                        ##
    ##  ·   ·   ·   │   ·   │   │   ·   ·   ·   ·   ·    ##
    ##              │       │   │                        ##
    ##  ·   ·   ·   ╰───────╯   R   ·   ·   ·   ·   ·    ##
    ##                                                   ##
    ##  ·   ·   ·   ·   ·   ·   ?   ·   ·   ·   ·   ·    ##
    ####### ferns ######### daisies ###### dandelions #####
    """
}

test "at each crossing, the upper strand is drawn whole and the lower one has gaps" (seed: u64) {
  meadow = wandered(seed)
  rows = draw(meadow, none).map(line => line.char_list())
  for crossing in meadow.tangle().crossings {
    upper = meadow.rope[crossing.over_at]
    if upper.spot == meadow.rabbit() { continue }

    (x, y) = (4 * upper.spot.column + 4, 2 * upper.spot.row + 1)
    across = "{rows[y][x - 1]}{rows[y][x]}{rows[y][x + 1]}"
    if upper.heading is :east | :west {
      expect across == "───" and rows[y - 1][x] is '╵' | '╎' and rows[y + 1][x] is '╷' | '╎'
    } else {
      expect across == " │ " and rows[y - 1][x] is '│' | '╷' and rows[y + 1][x] is '│' | '╵'
    }
  }
}

test "each crossing has its own number beside it, and the map has no others" (seed: u64) {
  meadow = wandered(seed)
  map = draw(meadow, none)
  crossings = meadow.tangle().crossings
  for crossing in crossings {
    spot = meadow.rope[crossing.under_at].spot
    label = map[2 * spot.row].char_list()[4 * spot.column + 5..][..3].map(char => "{char}").join("")
    expect label.trim().to_int() == crossing.number
  }

  digits = map.sum(line => line.bytes.count(byte => byte.is_digit()))
  expect digits == crossings.sum(crossing => "{crossing.number}".size)
}
