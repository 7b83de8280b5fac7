// Plays the game on standard input and output, a whole line at a time.
import cli
import io
import ./game { Game }
import ./page { Page }

// Fall off your ostrich and go to lunch, while the narrator recasts the epic with whoever is left.
// Type HELP in the game for its commands.
data Options {}

Options is cli.Cli

fn print(page: Page) {
  for line in page.lines { Console.print(line) }
}

fn main() -> u8 {
  _ = cli.read<Options>("quest") catch e { return cli.report(e) }
  var game = Game(), input = io.stdin()
  print(game.opening())
  while not game.is_over() {
    line = input.read_line() catch e { return io.report(2, "quest: {e}") }

    // The end of the input counts as quitting, so there's always a ballad.
    typed = line?.utf8_lossy() else "quit"
    Console.print("")
    print(game.respond(typed))
  }

  0
}
