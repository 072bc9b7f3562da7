// Reads a command from each line of standard input, and prints the reply in whole lines.
import cli
import io
import printf
import ./session { Session }

// Name the features of a new island, and see what later settlers make of those names.
data Options {
  seed: Int?,  // which island to dredge (a random one by default)
}

Options is cli.Cli { seed as "--seed N" }

fn play(seed: Int) {
  // A terminal shows what was typed. Anywhere else it's repeated, so that a transcript makes sense.
  should_echo = not Terminal.is_terminal(:input)
  var game = Session.new(seed), input = io.stdin()
  Console.print("{game.welcome()}\n")
  while not game.has_quit {
    bytes = input.read_line() else break
    line = bytes.utf8_lossy()
    if line.is_blank() { continue }
    if should_echo { Console.print("> {printf.replace_control_chars(line)}") }
    Console.print("{game.answer(line)}\n")
  }
}

fn main() -> u8 {
  options = cli.read<Options>("names") catch e { return cli.report(e) }
  play(options.seed else Random.below(100_000)) catch e { return io.report(1, "names: {e}") }
  0
}
