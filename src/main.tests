// These tests run the real main on a simulated machine.
import server/scenarios { run_command }

fn with_tool(scene: fn()) { scenarios.run(main, autostart: false, scene) }

test "it answers each line until it's told to quit" with scenarios {
  with_tool(() => {
    run = run_command("--seed 7", input: "dance\n\nQUIT\nhelp\n")
    expect run.exit_code == 0 and run.stdout.starts_with("NAMES ON NEW LAND (island 7)\n")
    expect run.stdout.ends_with("""
      > dance
      That isn't a command. Type help to see them all.

      > QUIT
      The tide comes in. This was island 7.


      """)
  })
}

test "the end of the input ends the game, and a bad seed doesn't start one" with scenarios {
  with_tool(() => {
    expect run_command("", input: "map").exit_code == 0
    expect run_command("--seed many").exit_code == 2
  })
}

test "the example in README.md goes as it says" with scenarios {
  with_tool(() => {
    run = run_command("--seed 3", input: "survey\nsettle\nsettle\nsettle\nguide 12\ngazetteer 12\n")
    expect run.stdout.ends_with("""
      > guide 12
      YEAR 643. Your guide, who is Gibin and has lived here always, raises an
      umbrella.

      12. Lakath Nenvadothil, a hill in the East End
          "Lakath is Gibin for 'hill'. Nenvadothil was a shepherd. In the year of
          the great flood, Nenvadothil climbed on top of a featherbed and refused to
          drown. The ground was so impressed that it rose up underneath. My
          grandmother knew someone who was there."

      For the truth, type gazetteer.

      > gazetteer 12
      12. Lakath Nenvadothil, a hill in the East End
          Year 1     Sleepy Doctor Hill. From the dredgers' log: "The doctor lies
                     down for a moment, and wakes to find the moon up and everyone
                     gone."
          Year 94    Fatohila. The Uti don't know the English for 'sleepy' and
                     'hill', and keep the sound.
                     Nene Fatohila. The Uti add their own nene 'hill', to a name
                     that says so already.
          Year 343   Nenvadothil. The Gibin find nobody who can explain it, and keep
                     the sound.
                     Lakath Nenvadothil. The Gibin add their own lakath 'hill', to a
                     name that says so already.
          In all: lakath (Gibin 'hill') + nen (Uti 'hill') + va (English 'sleepy') +
          do (English 'doctor') + thil (English 'hill'). It says 'hill' 3 times.


      """)
  })
}

// Plays a game to the end of its input, and returns all that it printed.
pub fn printed_by(seed: Int, input: Str) -> Text {
  var printed = ""
  with_tool(() => {
    run = run_command("--seed {seed}", input: input)
    expect run.exit_code == 0
    printed = run.stdout
  })

  printed
}

// Plays a game, and returns what the last of its commands prints.
fn last_reply(seed: Int, input: Str) -> Text {
  transcript = printed_by(seed, input)
  command = input.lines().last() else panic("there's a command")
  reply = transcript.cut_text("\n> {command}\n").1 else panic("no reply: {transcript}")
  reply.trim_end()
}

test "settlers who don't know the word for hill deal with the name whole" with scenarios {
  expect last_reply(3, "survey\nsettle\ngazetteer 12\n") == """
    12. Nene Fatohila, a hill in the East End
        Year 1     Sleepy Doctor Hill. From the dredgers' log: "The doctor lies
                   down for a moment, and wakes to find the moon up and everyone
                   gone."
        Year 94    Fatohila. The Uti don't know the English for 'sleepy' and
                   'hill', and keep the sound.
                   Nene Fatohila. The Uti add their own nene 'hill', to a name
                   that says so already.
        In all: nene (Uti 'hill') + fa (English 'sleepy') + to (English 'doctor')
        + hila (English 'hill'). It says 'hill' twice.
    """
}

test "settlers don't cut a word out of a borrowed sound" with scenarios {
  expect last_reply(55, "survey\nsettle\nsettle\ngazetteer 5\n") == """
    5.  Palikali, a creek in the West End
        Year 1     Priest Creek. From the dredgers' log: "The priest blesses a
                   plank as the first bridge, and falls off it."
        Year 186   Barizkari. The Tinshun don't know the English for 'priest' and
                   'creek', and keep the sound.
        Year 316   Palikali. The Hake find nobody who can explain it, and keep the
                   sound.
        In all: pali (English 'priest') + kali (English 'creek').
    """
}

test "settlers needn't understand what they drop" with scenarios {
  expect last_reply(223, "walk 4\nname Mabel's Hill\nsurvey\nsettle traders\ngazetteer 4\n") == """
    4.  Rung Men, a hill in the West End
        Year 1     Mabel's Hill. From the dredgers' log: "Two brothers measure the
                   summit, differ by an inch, and stop speaking."
        Year 88    Hill. The Gerse keep only the part that means 'hill'.
                   Rung. The Gerse know the English for 'hill', and translate it.
                   Rung Men. It has the same name as no. 5. The Gerse add 'lower',
                   because it lies lower.
        In all: rung (Gerse 'hill') + men (Gerse 'lower').
    """
}

test "settlers may borrow the word that they cut a name down to" with scenarios {
  expect last_reply(6, "survey\nsettle traders\ngazetteer 2\n") == """
    2.  Korik Chiv, a creek in the West End
        Year 1     Otter Creek. From the dredgers' log: "An otter eats a fish at
                   you, slowly, without once looking away."
        Year 177   Creek. The Moshe keep only the part that means 'creek'.
                   Korik. The Moshe understand it, but like the sound.
                   Korik Chiv. It has the same name as no. 3. The Moshe add
                   'little', because it is smaller.
        In all: korik (English 'creek') + chiv (Moshe 'little').
    """
}

test "a borrowing doesn't spell an obscenity across the parts that it runs together"
    with scenarios {
  expect last_reply(865, "survey\nsettle\nsettle\nsettle\nsettle\ngazetteer 7\n") == """
    7.  Kantun, a hill in the Midlands
        Year 1     Goat Hill. From the dredgers' log: "A goat has swum ashore from
                   the supply barge. It eats the survey flag."
        Year 147   Alu Miv. The Lolor know the English for 'goat' and 'hill', and
                   translate it.
        Year 221   Miv. The Senu keep only the part that means 'hill'.
                   Chun. The Senu know the Lolor for 'hill', and translate it.
                   Kun Chun. It has the same name as no. 6. The Senu add 'lower',
                   because it lies lower.
        Year 321   Kantun. The Saka don't know the Senu for 'lower', and keep the
                   sound.
        Year 453   Kantun. The Zizku find nobody who can explain it, and keep the
                   sound.
        In all: kan (Senu 'lower') + tun (Senu 'hill').
    """
}

test "it's the first vowel of the run that changes, even in the part before" with scenarios {
  expect last_reply(8, "name Penny Gate\nsurvey\nsettle raiders\ngazetteer 1\n") == """
    1.  Diro Penagad, a landing in the West End
        Year 1     Penny Gate. From the dredgers' log: "The governor's clock is
                   dropped off the boat, and goes on ringing its bell under
                   water."
        Year 91    Penagad. The Nonon don't know the English for 'penny' and
                   'gate', and keep the sound.
                   Diro Penagad. The Nonon add their own diro 'landing'.
        In all: diro (Nonon 'landing') + pena (English 'penny') + gad (English
        'gate').
    """
}

test "what the player typed stays as typed, and only its borrowing is changed" with scenarios {
  expect last_reply(2, "name Nigel's Rest\nsurvey\nsettle raiders\ngazetteer 1\n") == """
    1.  Nagelres, a hill in the West End
        Year 1     Nigel's Rest. From the dredgers' log: "The wind takes the
                   captain's hat, and it is last seen heading out to sea."
        Year 175   Nagelres. The Mogka don't know the English for 'nigel's' and
                   'rest', and keep the sound.
        In all: nagel (English 'nigel's') + res (English 'rest').
    """
}

test "settlers mistake the name as it's now said" with scenarios {
  expect last_reply(1383, "survey\nsettle\nsettle\ngazetteer 1\n") == """
    1.  Tefa Kila, a creek in the West End
        Year 1     Fool Creek. From the dredgers' log: "Somebody finds gold, and
                   everyone digs till dusk. It is the mate's own ring."
        Year 141   Vulkiriki. The Nakut don't know the English for 'fool' and
                   'creek', and keep the sound.
                   Tel Vulkiriki. The Nakut add their own tel 'creek', to a name
                   that says so already.
        Year 246   Tefakili. The Loku find nobody who can explain it, and keep the
                   sound.
                   Tefa Kila. The Loku think that they hear their own tefa 'soup'
                   and kila 'smoke'.
        In all: tefa (Loku 'soup') + kila (Loku 'smoke').
    """
}

test "the later waves in README.md come as it says" with scenarios {
  (order, arrival) =
    each(("", "YEAR 356. The Honka "), ("order hill goat\n", "YEAR 313. The Dochin "))
  expect last_reply(5, "survey\n{order}settle\nSETTLE\n").starts_with(arrival)
}

test "the people in README.md settle as it says" with scenarios {
  described = """
    name Goat Hill
    people Sindar
    word hill amon
    word goat naeth
    sounds l m n r th -n -r e a i
    order hill goat
    survey
    settle traders
    """
  expect last_reply(2, "{described}\ngazetteer 1\n") == """
    1.  Amon Naeth, a hill in the West End
        Year 1     Goat Hill. From the dredgers' log: "The wind takes the
                   captain's hat, and it is last seen heading out to sea."
        Year 80    Amon Naeth. The Sindar know the English for 'goat' and 'hill',
                   and translate it.
        In all: amon (Sindar 'hill') + naeth (Sindar 'goat').
    """

  glossary = last_reply(2, "{described}\nglossary\n")
  expect glossary.starts_with("""
    The Sindar came as traders in year 80.
        apple: ther, in no. 4
        boot: imi, in no. 11 and no. 15
    """)
  expect glossary.contains("""
    goat: naeth (yours), in no. 1
        great: mi, in no. 3 and no. 15
        hill: amon (yours), in no. 1, no. 7 and no. 14
    """)
  expect glossary.contains(
    "\nOther words: a=neme an=rir anchor=then and=methe angry=mithi at=nerthar\n"
  )
}
