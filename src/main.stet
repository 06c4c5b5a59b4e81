// Connects a session to the terminal.
import cli
import io
import system
import ./page { Page }
import ./session { Session }

const program_name = "prove-that-its-you"

// Fresh seeds are kept short, so that they're easy to type again.
const fresh_seed_count = 1_000_000

// Come home to a soap opera with a new face, and convince the family that it's you.
data Options {
  seed: u32?,  // play this season, as numbered in the game's first line
}

Options is cli.Cli { seed as "--seed N" }

fn print(out: Page) {
  for line in out.lines { Console.print(line) }
}

fn play(seed: u32) {
  var opening = Page.new()
  var show = Session.new(seed, edit opening)
  print(opening)

  var input = io.stdin()
  while not show.is_over() {
    Console.print("\nWhat do you do?")
    line = input.read_line() else return
    var out = Page.new()
    out.line()

    // allow(slow-guard): it adds up at most five relatives' trust, once a line.
    show.respond(line.utf8_lossy(), edit out)
    print(out)
  }
}

fn main() -> u8 {
  options = cli.read<Options>(program_name) catch e { return cli.report(e) }
  seed = options.seed else u32(Random.below(fresh_seed_count))
  play(seed) catch e {
    return io.report(1, "{system.unquoted_line(program_name)}: {e}")
  }

  0
}
