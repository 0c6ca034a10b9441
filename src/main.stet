// Where the Rabbit Went: tell a tale about a rabbit and a rope, and see what pulling it leaves.
import io
import unicode/wrapping
import ./game { Game }

const page_width = 78

// Only prose is ever wider than the page, so the map and the lists keep their spacing.
fn print_all(lines: [Text]) {
  for line in lines {
    if line.char_count() <= page_width {
      Console.print(line)
    } else {
      for row in wrapping.at_spaces(line, F64(page_width), word => F64(word.char_count())) {
        Console.print(row)
      }
    }
  }

  Console.print("")
}

fn main() {
  var game = Game.new(), input = io.stdin()
  print_all(game.opening())
  while not game.is_over and input.read_line() is some(line) {
    print_all(game.reply(line.utf8_lossy()))
  }
}
