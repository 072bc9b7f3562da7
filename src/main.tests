// These tests run the real main on a simulated machine.
import server/scenarios { run_command }

fn with_tool(scene: fn()) { scenarios.run(main, autostart: false, scene) }

test "it answers each line until it's told to quit" with scenarios {
  with_tool(() => {
    run = run_command("--seed 7", input: "dance\n\nQUIT\nhelp\n")
    expect run.exit_code == 0 and run.stdout.starts_with("NAMES ON NEW LAND (island 7)\n")
    expect run.stdout.ends_with("""
      > dance
      That isn't a command. Type help to see them all.

      > QUIT
      The tide comes in. This was island 7.


      """)
  })
}

test "the end of the input ends the game, and a bad seed doesn't start one" with scenarios {
  with_tool(() => {
    expect run_command("", input: "map").exit_code == 0
    expect run_command("--seed many").exit_code == 2
  })
}

test "the example in README.md goes as it says" with scenarios {
  with_tool(() => {
    run = run_command("--seed 3", input: "survey\nsettle\nsettle\nsettle\nguide 12\ngazetteer 12\n")
    expect run.stdout.ends_with("""
      > guide 12
      YEAR 643. Your guide, who is Gibin and has lived here always, raises an
      umbrella.

      12. Lakath Nenvadothil, a hill in the East End
          "Lakath is Gibin for 'hill'. Nenvadothil was a shepherd. In the year of
          the great flood, Nenvadothil climbed on top of a featherbed and refused to
          drown. The ground was so impressed that it rose up underneath. My
          grandmother knew someone who was there."

      For the truth, type gazetteer.

      > gazetteer 12
      12. Lakath Nenvadothil, a hill in the East End
          Year 1     Sleepy Doctor Hill. From the dredgers' log: "The doctor lies
                     down for a moment, and wakes to find the moon up and everyone
                     gone."
          Year 94    Fatohila. The Uti don't know the English for 'sleepy' and
                     'hill', and keep the sound.
                     Nene Fatohila. The Uti add their own nene 'hill', to a name
                     that says so already.
          Year 343   Nenvadothil. The Gibin find nobody who can explain it, and keep
                     the sound.
                     Lakath Nenvadothil. The Gibin add their own lakath 'hill', to a
                     name that says so already.
          In all: lakath (Gibin 'hill') + nen (Uti 'hill') + va (English 'sleepy') +
          do (English 'doctor') + thil (English 'hill'). It says 'hill' 3 times.


      """)
  })
}

// Plays a game to the end of its input, and returns all that it printed.
pub fn printed_by(seed: Int, input: Str) -> Text {
  var printed = ""
  with_tool(() => {
    run = run_command("--seed {seed}", input: input)
    expect run.exit_code == 0
    printed = run.stdout
  })

  printed
}

// Plays a game, and returns what the last of its commands prints.
fn last_reply(seed: Int, input: Str) -> Text {
  transcript = printed_by(seed, input)
  command = input.lines().last() else panic("there's a command")
  reply = transcript.cut_text("\n> {command}\n").1 else panic("no reply: {transcript}")
  reply.trim_end()
}

test "the later waves in README.md come as it says" with scenarios {
  (order, arrival) =
    each(("", "YEAR 356. The Honka "), ("order hill goat\n", "YEAR 313. The Dochin "))
  expect last_reply(5, "survey\n{order}settle\nSETTLE\n").starts_with(arrival)
}

test "the people in README.md settle as it says" with scenarios {
  described = """
    name Goat Hill
    people Sindar
    word hill amon
    word goat naeth
    sounds l m n r th -n -r e a i
    order hill goat
    survey
    settle traders
    """
  expect last_reply(2, "{described}\ngazetteer 1\n") == """
    1.  Amon Naeth, a hill in the West End
        Year 1     Goat Hill. From the dredgers' log: "The wind takes the
                   captain's hat, and it is last seen heading out to sea."
        Year 80    Amon Naeth. The Sindar know the English for 'goat' and 'hill',
                   and translate it.
        In all: amon (Sindar 'hill') + naeth (Sindar 'goat').
    """

  glossary = last_reply(2, "{described}\nglossary\n")
  expect glossary.starts_with("""
    The Sindar came as traders in year 80.
        apple: ther, in no. 4
        boot: imi, in no. 11 and no. 15
    """)
  expect glossary.contains("""
    goat: naeth (yours), in no. 1
        great: mi, in no. 3 and no. 15
        hill: amon (yours), in no. 1, no. 7 and no. 14
    """)
  expect glossary.contains(
    "\nOther words: a=neme an=rir anchor=then and=methe angry=mithi at=nerthar\n"
  )
}
