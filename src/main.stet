// The First Fish Tank: reads a command from each line of standard input, and prints the reply.
import cli
import io
import ./review
import ./session { Session }

// Keep a first aquarium alive for six weeks. Type help in the game for its commands.
data Options {}

Options is cli.Cli

fn play() {
  var session = Session.new(), input = io.stdin()
  Console.print(session.opening())
  while not session.is_over() {
    bytes = input.read_line() else break
    line = bytes.utf8_lossy()
    if not line.is_blank() { Console.print(session.reply(line)) }
  }

  Console.print(review.write(session.game).trim_end())
}

fn main() -> u8 {
  _ = cli.read<Options>("fishtank") catch e { return cli.report(e) }
  play() catch e { return io.report(2, "fishtank: {e}") }
  0
}
