// These tests run the real main on a simulated machine.
import server/scenarios { CommandResult, read_file_bytes, run_command, start_command, write_file }
import ./piano { Piano }
import ./samples { archive_of, pseudocode_of }

// Runs a test's commands on a machine that starts with no files.
pub fn with_no_files(scene: fn()) { scenarios.run(main, autostart: false, () => scene()) }

// Runs them on one where the file `rolls` has these routines.
pub fn with_rolls(source: Str, scene: fn()) {
  with_no_files(() => {
    write_file("rolls", archive_of(source))
    scene()
  })
}

// The result of a command that succeeds, and prints these bytes.
pub fn printing(bytes: [u8]) -> CommandResult { CommandResult { stdout: as_text(bytes) } }

test "decompile prints each routine that isn't refused" with scenarios {
  with_rolls("routine push 9 swell end routine push 1 routine a: beat wait jump a", () => {
    expect run_command("decompile rolls") == CommandResult {
      exit_code: 1,
      stdout: "routine 1 \{\n  swell(9)\n}\n\nroutine 3 \{\n  loop \{\n    wait(beat())\n  }\n}\n",
      stderr: "pianola: routine 2: refused: the code is truncated: a path runs off its end\n",
    }
  })
}

test "play lists each routine's commands" with scenarios {
  with_rolls("routine push 9 swell end routine loudness push 2 fade end", () => {
    expect run_command("play rolls")
      == CommandResult { stdout: "routine 1\n  swell(9)\nroutine 2\n  fade(64, 2)\n" }
  })
}

test "pseudocode plays as its archive does" with scenarios {
  with_rolls("routine a: lever dup wait push 30 gt jump_unless_zero a end", () => {
    pseudocode = run_command("decompile rolls").stdout
    played = run_command("play rolls --pianist 3")
    expect run_command("play - --pianist 3", input: pseudocode) == played
    expect played.exit_code == 0 and played != run_command("play rolls --pianist 4")
  })
}

test "check counts the routines that end apart from those that were stopped" with scenarios {
  with_rolls("routine beat soft end routine end routine a: beat soft jump a", () => {
    expect run_command("check rolls --steps 50")
      == CommandResult { stdout: "the same to the end: 2\nthe same for 50 steps: 1\n" }
  })
}

// The command `check`, with a decompiler that gets one of the piano's commands wrong.
fn check_with_a_slip() -> u8 {
  playing = cli.read<Playing>("check") catch e { return cli.report(e) }
  problems = check(io.read("rolls"), playing, (verified, number) => {
    decompiler.decompile(verified, number).replace("sustain(", "soft(")
  }) catch _ {
    return 2
  }

  problems.exit_code()
}

test "check reports each routine whose pseudocode differs, and doesn't count it" with scenarios {
  scenarios.run(check_with_a_slip, autostart: false, () => {
    differing = "routine beat sustain end routine a: beat sustain jump a"
    write_file("rolls", archive_of("{differing} routine beat soft end"))
    expect run_command("--steps 50") == CommandResult {
      exit_code: 1,
      stdout: "the same to the end: 1\n",
      stderr: "pianola: routine 1: the pseudocode sends different commands\n"
        + "pianola: routine 2: the pseudocode sends different commands\n",
    }
  })
}

test "check follows the path that the chosen pianist takes" with scenarios {
  scenarios.run(check_with_a_slip, autostart: false, () => {
    lever = Piano(3).sense(:lever)
    write_file(
      "rolls",
      archive_of("routine lever push {lever} eq jump_if_zero z beat sustain z: end"),
    )
    expect run_command("--pianist 3").exit_code == 1
    expect run_command("").exit_code == 0
  })
}

test "a routine gets a million steps by default" with scenarios {
  with_rolls("routine a: jump a", () => {
    expect run_command("check rolls").stdout
      == "the same to the end: 0\nthe same for 1000000 steps: 1\n"
  })
}

test "of the generated routines, every fourth may be tangled" {
  for index, code in archive.unpack(generate(Generating { routines: 8, size: 2000 })) {
    expect pseudocode_of(code).contains("goto") == (index % 4 == 3)
  }
}

test "play says when it stops a routine that hasn't ended" with scenarios {
  with_rolls("routine a: push 1 wait jump a", () => {
    expect run_command("play rolls --steps 5") == CommandResult {
      exit_code: 1,
      stdout: "routine 1\n  wait(1)\n  wait(1)\n",
      stderr: "pianola: routine 1: still playing after 5 steps\n",
    }
  })
}

test "a refused routine doesn't stop the others" with scenarios {
  with_rolls("routine a: push 1 jump a routine push 1 soft end", () => {
    expect run_command("play rolls") == CommandResult {
      exit_code: 1,
      stdout: "routine 2\n  soft(1)\n",
      stderr: "pianola: routine 1: refused: paths reach byte 0 with stack depths of both 0 and 1\n",
    }
  })
}

test "--routine handles and reports one routine, under its own number" with scenarios {
  with_rolls(
    "routine end routine push 1 routine push 7 dup drop store v3 load v3 sustain end",
    () => {
      expect run_command("decompile rolls --routine 3")
        == CommandResult { stdout: "routine 3 \{\n  v3 = 7\n  sustain(v3)\n}\n" }
      expect run_command("play rolls --routine 3")
        == CommandResult { stdout: "routine 3\n  sustain(7)\n" }
      expect run_command("{each("play", "decompile")} rolls --routine 2") == CommandResult {
        exit_code: 1,
        stderr: "pianola: routine 2: refused: the code is truncated: a path runs off its end\n",
      }
    },
  )
}

test "--routine says if an archive has no such routine" with scenarios {
  with_rolls("routine end routine end", () => {
    number = each(-1, 0, 3)
    expect run_command("{each("play", "decompile")} rolls --routine {number}")
      == CommandResult { exit_code: 1, stderr: "pianola: there's no routine {number}\n" }
  })
}

test "in pseudocode, --routine goes by the numbers that are written" with scenarios {
  with_no_files(() => {
    text = `routine 7 { loop { } } routine 5 { soft(5) }`
    expect run_command("play - --routine 5", input: text)
      == CommandResult { stdout: "routine 5\n  soft(5)\n" }
    expect run_command("play - --routine 2", input: text)
      == CommandResult { exit_code: 1, stderr: "pianola: there's no routine 2\n" }
  })
}

test "input that can't be used" with scenarios {
  with_rolls("routine end", () => {
    expect run_command("play x")
      == CommandResult { exit_code: 2, stderr: "pianola: \"x\": no such file or folder\n" }
    expect run_command("assemble -", input: "routine hum") == CommandResult {
      exit_code: 1,
      stderr: "pianola: expected an instruction or a label, on line 1, column 9\n",
    }

    write_file("cut", (read_file_bytes("rolls") else [])[..12])
    expect run_command("play cut")
      == CommandResult { exit_code: 1, stderr: "pianola: the archive is truncated in routine 1\n" }
  })
}

test "a reader that goes away ends the tool with 141" with scenarios {
  with_rolls("routine end", () => {
    process = start_command("play rolls")
    process.close_output()
    expect process.wait_for_exit(1m) == 141
  })
}

const swelling = "routine push 40 store v3 push 2 store v30 push 0 store v8 loudness "
  + "a: load v8 push 4 lt jump_if_zero z load v3 lever add dup swell store v3 load v30 wait "
  + "load v8 push 1 add store v8 jump a z: load v3 fade end "

const tangled = "routine push 4 store v8 lever jump_if_zero b a: push 60 load v8 accent "
  + "b: load v8 push 1 sub store v8 push 1 wait load v8 push 0 gt jump_unless_zero a end "

const pedalling = "routine push 7 store v0 pedal store v127 load v0 load v127 max sustain end "
const truncated = "routine push 5 "

const tangled_with_bar = """
  routine 2 \{
    bar = 4
    if lever() == 0 \{
      goto at_15
    }
  at_10:
    accent(60, bar)
  at_15:
    bar = bar - 1
    wait(1)
    if bar > 0 \{
      goto at_10
    }
  }

  """

test "--names shows her names in every routine" with scenarios {
  with_rolls(swelling + tangled, () => {
    expect run_command("decompile rolls --names v8=bar,v3=level") == CommandResult {
      stdout: """
        routine 1 \{
          level = 40
          v30 = 2
          bar = 0
          s0 = loudness()
          while bar < 4 \{
            t1 = level + lever()
            swell(t1)
            level = t1
            wait(v30)
            bar = bar + 1
          }
          fade(s0, level)
        }

        {tangled_with_bar}
        """,
    }
  })
}

test "--names works with --routine, and may name a variable that isn't used" with scenarios {
  with_rolls(swelling + truncated + pedalling, () => {
    expect run_command("decompile rolls --names v127=held_2,v255=spare,v0=v --routine 3")
      == CommandResult {
        stdout: "routine 3 \{\n  v = 7\n  held_2 = pedal()\n  sustain(max(v, held_2))\n}\n",
      }
  })
}

test "with --names, a damaged routine is still reported" with scenarios {
  with_rolls(truncated + tangled, () => {
    expect run_command("decompile rolls --names v8=bar") == CommandResult {
      exit_code: 1,
      stdout: tangled_with_bar,
      stderr: "pianola: routine 1: refused: the code is truncated: a path runs off its end\n",
    }
  })
}

test "a wrong LIST is a wrong command line, whatever FILE is" with scenarios {
  with_rolls(pedalling, () => {
    (list, problem) = each(
      ("v0=depth,v3=tempo", `"v3=tempo" has a name that pseudocode doesn't allow`),
      ("v0=t1", `"v0=t1" has a name that's v, s or t and then digits`),
      ("v0=depth,v127=depth", `"v127=depth" has a name that's already listed`),
      ("v0=depth,v0=held", `"v0=held" has a variable that's already listed`),
      ("v256=depth", `"v256=depth" doesn't start with one of v0 to v255`),
      ("-v0=depth", `"-v0=depth" doesn't start with one of v0 to v255`),
      ("v0=depth,", `"" isn't a variable, then =, then a name`),
    )

    command = each("decompile", "compile", "compile --into missing")
    expect run_command("{command} {each("rolls", "missing", "-")} --names {list}", input: "junk")
      == CommandResult { exit_code: 2, stderr: "pianola: in --names, {problem} (see --help)\n" }
  })
}

test "after a mend with --names, her names are on the same values" with scenarios {
  with_no_files(() => {
    original = `routine 1 { v1 = 40 v0 = 0 while v0 < 4 { swell(v1) v0 = v0 + 1 } } `
      + `routine 2 { v1 = 7 sustain(v1) }`
    expect run_command("compile - --output rolls", input: original) == CommandResult {}

    naming = "--names v1=level,v0=bar,v2=spare"
    shown = run_command("decompile rolls {naming}").stdout
    mended = shown
      .replace("level = 40", "level = 50")
      .replace("swell(level)", "lift = lever() / 8\n    swell(level + lift)")
    expect run_command(
      "compile - {each("", "--into rolls")} --output rolls {naming}",
      input: mended,
    ) == CommandResult {}
    expect run_command("decompile rolls {naming}").stdout == mended.replace("lift", "v3")
  })
}

// How a routine uses a name, which the LIST may give to the variable that's drawn for it.
type Use = unlisted | by_name | by_number | listed_but_unused

test "a listed variable holds just what she put in it" (all_uses: [Use; 6], order: [u8; 6])
    with scenarios {
  variables = List.filled_by(6, i => i).sorted_by(i => order[i])
  var list = "v255=spare", sets = "", reads = ""
  for i, use in all_uses {
    if use != :unlisted { list.add(",v{variables[i]}=name_{i}") }
    if use == :listed_but_unused { continue }
    spelled = if use == :by_number { "v{variables[i]}" } else { "name_{i}" }
    sets.add("{spelled} = {i} ")
    reads.add("soft({spelled}) ")
  }

  with_rolls("routine beat wait end", () => {
    text = "routine 1 \{ {sets} {reads} }"
    command = "compile - {each("", "--into rolls")} --output rolls --names {list}"
    expect run_command(command, input: text) == CommandResult {}
    expect run_command("play rolls") == run_command("play -", input: text)

    // Each name was set to its own number, so a value says whose it is.
    shown = run_command("decompile rolls --names {list}").stdout
    for i, use in all_uses {
      for value in 0..6 {
        is_hers = value == i and use is :by_name | :by_number
        expect shown.contains("name_{i} = {value}") == is_hers
      }
    }
  })
}

test "a routine that has both a variable and her name for it is refused" with scenarios {
  with_no_files(() => {
    text = `routine 1 { level = 50 v1 = 8 fade(level, v1) }`
    expect run_command("compile - --names v0=bar,v1=level", input: text) == CommandResult {
      exit_code: 1,
      stderr: "pianola: routine 1: it has both sides of v1=level, so choose one\n",
    }
  })
}

test "assemble prints an archive, and allows spellings that pseudocode doesn't" with scenarios {
  with_no_files(() => {
    source = "routine  # counts down\n  push 2 store v01\nloop:\n"
      + "  load v1 wait load v1 push 1 sub dup store v1 jump_unless_zero loop\n  end\n"
    expected = archive.pack([
      [0x08, 2, 0x0b, 1, 0x0a, 1, 0x66, 0x0a, 1, 0x08, 1, 0x31, 0x10, 0x0b, 1, 0x03, 4, 0, 0, 0, 0],
    ])

    expect run_command("assemble -", input: source) == printing(expected)
  })
}

test "check still counts the other routines when one is refused" with scenarios {
  source = "routine lever swell end routine a: push 1 wait jump a routine a: push 1 jump a"
  with_rolls("{source} routine end", () => {
    expect run_command("check rolls --steps 50 --pianist 7") == CommandResult {
      exit_code: 1,
      stdout: "the same to the end: 2\nthe same for 50 steps: 1\n",
      stderr: "pianola: routine 3: refused: paths reach byte 0 with stack depths of both 0 and 1\n",
    }
  })
}

test "decompile saves a value before its variable or its sensor changes" with scenarios {
  with_no_files(() => {
    source = "routine push 7 store v0 load v0 push 5 store v0 load v0 fade end "
      + "routine loudness push 9 swell swell end"
    expect run_command("decompile -", input: archive_of(source)) == CommandResult {
      stdout: "routine 1 \{\n  v0 = 7\n  t1 = v0\n  v0 = 5\n  fade(t1, v0)\n}\n\n"
        + "routine 2 \{\n  t1 = loudness()\n  swell(9)\n  swell(t1)\n}\n",
    }
  })
}

test "a routine that's stopped doesn't stop the others" with scenarios {
  with_rolls("routine a: push 1 wait jump a routine push 3 soft end", () => {
    expect run_command("play rolls --steps 5") == CommandResult {
      exit_code: 1,
      stdout: "routine 1\n  wait(1)\n  wait(1)\nroutine 2\n  soft(3)\n",
      stderr: "pianola: routine 1: still playing after 5 steps\n",
    }
  })
}

test "generate can make an archive of no routines" with scenarios {
  with_no_files(() => {
    expect run_command("generate --routines 0") == printing(concat(["ROLL", [0, 0, 0, 0]]))
  })
}
