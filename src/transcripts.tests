// Runs the cases in cases/, each of which is a whole game with what its commands should print.
import ./main { printed_by }

// Types the transcript's commands at the real main. Each command follows "> ". One that has nothing
// under it is obeyed, and its reply isn't looked at.
pub fn check_transcript(seed: Int, transcript: Str) {
  expected = transcript.trim_prefix("> ").split_text("\n\n> ").map(exchange => exchange.cut('\n'))
  input = expected.map(((command, _)) => "{command}\n").join("")
  printed = printed_by(seed, input)

  // The welcome comes before the first command.
  exchanges = printed.trim_suffix("\n\n").split_text("\n\n> ").list()[1..]
  expect exchanges.size == expected.size
  for at, (command, expected_reply) in expected {
    (echo, reply) = exchanges[at].cut('\n')
    expect echo == command
    if expected_reply is not none { expect reply == expected_reply }
  }
}
