// These tests run the real main on a simulated machine.
import server/scenarios { run_command }

fn with_tool(scene: fn()) { scenarios.run(main, autostart: false, scene) }

test "it answers each line until it's told to quit" with scenarios {
  with_tool(() => {
    run = run_command("--seed 7", input: "dance\n\nQUIT\nhelp\n")
    expect run.exit_code == 0 and run.stdout.starts_with("NAMES ON NEW LAND (island 7)\n")
    expect run.stdout.ends_with("""
      > dance
      That isn't a command. Type help to see them all.

      > QUIT
      The tide comes in. This was island 7.


      """)
  })
}

test "the end of the input ends the game, and a bad seed doesn't start one" with scenarios {
  with_tool(() => {
    expect run_command("", input: "map").exit_code == 0
    expect run_command("--seed many").exit_code == 2
  })
}

// Plays a game to the end of its input, and returns all that it printed.
pub fn printed_by(seed: Int, input: Str) -> Text {
  var printed = ""
  with_tool(() => {
    run = run_command("--seed {seed}", input: input)
    expect run.exit_code == 0
    printed = run.stdout
  })

  printed
}
