// Draws the meadow from above.
import ./meadow { Heading, Meadow, Spot, height, tree, width }

// Six patches of plants give the story its places. Their names are written in the hedge.
const patches: List<List<Text>> = [
  ["thistles", "clover", "buttercups"],
  ["ferns", "daisies", "dandelions"],
]

pub fn patch_at(spot: Spot) -> Text { patches[spot.row * 2 / height][spot.column * 3 / width] }

// Each spot is four characters from the next one, and two rows.
const canvas_width = 4 * width + 3
const canvas_height = 2 * height - 1

type Canvas { rows: List<List<Char>> }

// Writes text that starts a few characters right of a spot, and a few rows below it.
fn Canvas.write(edit self, spot: Spot, right: Int, down: Int, text: Str) {
  for at, char in text.char_list() {
    @rows[2 * spot.row + down][4 * spot.column + 2 + right + at] = char
  }
}

table rope_shape(arriving: Heading, leaving: Heading) -> Str {
  :east            | :north => "╯"
  :south           | :west  => "╯"
  :east            | :south => "╮"
  :north           | :west  => "╮"
  :west            | :north => "╰"
  :south           | :east  => "╰"
  :west            | :south => "╭"
  :north           | :east  => "╭"
  :east or :west   | _      => "─"
  :north or :south | _      => "│"
}

// The rope between two spots stops short of one where it goes under.
table across_shape(has_west_gap: Bool, has_east_gap: Bool) -> Str {
  false | false => "───"
  true  | false => " ──"
  false | true  => "── "
  true  | true  => " ─ "
}

table down_shape(has_north_gap: Bool, has_south_gap: Bool) -> Str {
  false | false => "│"
  true  | false => "╷"
  false | true  => "╵"
  true  | true  => "╎"
}

fn is_hidden(meadow: Meadow, at: Size) -> Bool {
  meadow.is_crossed(at) and meadow.rope[at].level is :under
}

fn Canvas.draw_rope(edit self, meadow: Meadow) {
  for at in 1..meadow.rope.size {
    (from, to) = (meadow.rope[at - 1], meadow.rope[at])
    (gap_before, gap_after) = (is_hidden(meadow, at - 1), is_hidden(meadow, at))
    if not gap_before {
      @write(from.spot, 0, 0, rope_shape(from.heading, to.heading))
    }

    match to.heading {
      :east => @write(from.spot, 1, 0, across_shape(gap_before, gap_after))
      :west => @write(to.spot, 1, 0, across_shape(gap_after, gap_before))
      :south => @write(from.spot, 0, 1, down_shape(gap_before, gap_after))
      :north => @write(to.spot, 0, 1, down_shape(gap_after, gap_before))
    }
  }
}

fn hedge(names: [Text]) -> Text {
  var line = "##"
  for name in names {
    margin = (canvas_width / names.size - name.size - 2) / 2
    line.add("{"#".repeat(margin)} {name} ".pad_end(canvas_width / names.size, '#'))
  }

  line + "##"
}

const key: List<Text> = ["   north", "west + east", "   south", "", "T  the tree", "R  the rabbit"]

// `question` is the spot where the rabbit is waiting to hear over or under.
pub fn draw(meadow: Meadow, question: Spot?) -> List<Text> {
  var canvas = Canvas { rows: List.filled(canvas_height, List.filled(canvas_width, Char(' '))) }
  for row in 0..height {
    for column in 0..width { canvas.write(Spot { column, row }, 0, 0, "·") }
  }

  canvas.draw_rope(meadow)
  for crossing in meadow.tangle().crossings {
    canvas.write(meadow.rope[crossing.over_at].spot, 1, -1, "{crossing.number}")
  }

  canvas.write(tree, 0, 0, "T")
  canvas.write(meadow.rabbit(), if meadow.rabbit() == tree { 1 } else { 0 }, 0, "R")
  if question is some(spot) { canvas.write(spot, 0, 0, "?") }

  var lines: List<Text> = [hedge(patches[0])]
  for at, row in canvas.rows {
    var line = "##"
    for char in row { line.push_char(char) }
    line.add("##")
    if key.get(at) is some(entry) and not entry.is_empty() { line.add("   {entry}") }
    lines.push(line)
  }

  lines.push(hedge(patches[1]))
  lines
}
