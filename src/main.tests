// These tests run the real main on a simulated machine.
import server/scenarios { run_command }

fn with_tool(scene: fn()) { scenarios.run(main, autostart: false, scene) }

test "it answers each line until it's told to quit" with scenarios {
  with_tool(() => {
    run = run_command("--seed 7", input: "dance\n\nQUIT\nhelp\n")
    expect run.exit_code == 0 and run.stdout.starts_with("NAMES ON NEW LAND (island 7)\n")
    expect run.stdout.ends_with("""
      > dance
      That isn't a command. Type help to see them all.

      > QUIT
      The tide comes in. This was island 7.


      """)
  })
}

test "the end of the input ends the game, and a bad seed doesn't start one" with scenarios {
  with_tool(() => {
    expect run_command("", input: "map").exit_code == 0
    expect run_command("--seed many").exit_code == 2
  })
}

test "the example in README.md goes as it says" with scenarios {
  with_tool(() => {
    run = run_command("--seed 3", input: "survey\nsettle\nsettle\nsettle\nguide 12\ngazetteer 12\n")
    expect run.stdout.ends_with("""
      > guide 12
      YEAR 643. Your guide, who is Gibin and has lived here always, raises an
      umbrella.

      12. Lakath Nenethila, a hill in the East End
          "Lakath is Gibin for 'hill'. Nenethila was a shepherd. In the year of the
          great flood, Nenethila climbed on top of a featherbed and refused to
          drown. The ground was so impressed that it rose up underneath. My
          grandmother knew someone who was there."

      For the truth, type gazetteer.

      > gazetteer 12
      12. Lakath Nenethila, a hill in the East End
          Year 1     Sleepy Doctor Hill. From the dredgers' log: "The doctor lies
                     down for a moment, and wakes to find the moon up and everyone
                     gone."
          Year 94    Hill. The Uti keep only the part that means 'hill'.
                     Hila. The Uti don't know the English for 'hill', and keep the
                     sound.
                     Nene Hila. The Uti add their own nene 'hill', to a name that
                     says so already.
          Year 343   Nenethila. The Gibin find nobody who can explain it, and keep
                     the sound.
                     Lakath Nenethila. The Gibin add their own lakath 'hill', to a
                     name that says so already.
          In all: lakath (Gibin 'hill') + nene (Uti 'hill') + thila (English
          'hill'). It says 'hill' 3 times.


      """)
  })
}
