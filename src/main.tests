// These tests run the real main on a simulated machine. So do those in src/compile_command.tests,
// src/output.tests and src/names_option.tests, by the helpers here.
import server/scenarios { CommandResult, read_file_bytes, run_command, start_command, write_file }
import ./piano { Piano }
import ./samples { archive_of, pseudocode_of }

// Runs a test's commands on a machine that starts with no files.
pub fn with_no_files(scene: fn()) { scenarios.run(main, autostart: false, () => scene()) }

// Runs them on one where the file `rolls` has these routines.
pub fn with_rolls(source: Str, scene: fn()) {
  with_no_files(() => {
    write_file("rolls", archive_of(source))
    scene()
  })
}

// The result of a command that succeeds, and prints these bytes.
pub fn printing(bytes: [u8]) -> CommandResult { CommandResult { stdout: as_text(bytes) } }

// The command `check`, with a decompiler that gets one of the piano's commands wrong.
fn check_with_a_slip() -> u8 {
  playing = cli.read<Playing>("check") catch e { return cli.report(e) }
  problems = check(io.read("rolls"), playing, (verified, number) => {
    decompiler.decompile(verified, number).replace("sustain(", "soft(")
  }) catch _ {
    return 2
  }

  problems.exit_code()
}

// decompile

test "decompile prints each routine that isn't refused" with scenarios {
  with_rolls("routine push 9 swell end routine push 1 routine a: beat wait jump a", () => {
    expect run_command("decompile rolls") == CommandResult {
      exit_code: 1,
      stdout: "routine 1 \{\n  swell(9)\n}\n\nroutine 3 \{\n  loop \{\n    wait(beat())\n  }\n}\n",
      stderr: "pianola: routine 2: refused: the code is truncated: a path runs off its end\n",
    }
  })
}

test "decompile saves a value before its variable or its sensor changes" with scenarios {
  with_no_files(() => {
    source = "routine push 7 store v0 load v0 push 5 store v0 load v0 fade end "
      + "routine loudness push 9 swell swell end"
    expect run_command("decompile -", input: archive_of(source)) == CommandResult {
      stdout: "routine 1 \{\n  v0 = 7\n  t1 = v0\n  v0 = 5\n  fade(t1, v0)\n}\n\n"
        + "routine 2 \{\n  t1 = loudness()\n  swell(9)\n  swell(t1)\n}\n",
    }
  })
}

// play

test "play lists each routine's commands" with scenarios {
  with_rolls("routine push 9 swell end routine loudness push 2 fade end", () => {
    expect run_command("play rolls")
      == CommandResult { stdout: "routine 1\n  swell(9)\nroutine 2\n  fade(64, 2)\n" }
  })
}

test "pseudocode plays as its archive does" with scenarios {
  with_rolls("routine a: lever dup wait push 30 gt jump_unless_zero a end", () => {
    pseudocode = run_command("decompile rolls").stdout
    played = run_command("play rolls --pianist 3")
    expect run_command("play - --pianist 3", input: pseudocode) == played
    expect played.exit_code == 0 and played != run_command("play rolls --pianist 4")
  })
}

test "play says when it stops a routine that hasn't ended" with scenarios {
  with_rolls("routine a: push 1 wait jump a", () => {
    expect run_command("play rolls --steps 5") == CommandResult {
      exit_code: 1,
      stdout: "routine 1\n  wait(1)\n  wait(1)\n",
      stderr: "pianola: routine 1: still playing after 5 steps\n",
    }
  })
}

test "a routine that's stopped doesn't stop the others" with scenarios {
  with_rolls("routine a: push 1 wait jump a routine push 3 soft end", () => {
    expect run_command("play rolls --steps 5") == CommandResult {
      exit_code: 1,
      stdout: "routine 1\n  wait(1)\n  wait(1)\nroutine 2\n  soft(3)\n",
      stderr: "pianola: routine 1: still playing after 5 steps\n",
    }
  })
}

test "a refused routine doesn't stop the others" with scenarios {
  with_rolls("routine a: push 1 jump a routine push 1 soft end", () => {
    expect run_command("play rolls") == CommandResult {
      exit_code: 1,
      stdout: "routine 2\n  soft(1)\n",
      stderr: "pianola: routine 1: refused: paths reach byte 0 with stack depths of both 0 and 1\n",
    }
  })
}

// check

test "check counts the routines that end apart from those that were stopped" with scenarios {
  with_rolls("routine beat soft end routine end routine a: beat soft jump a", () => {
    expect run_command("check rolls --steps 50")
      == CommandResult { stdout: "the same to the end: 2\nthe same for 50 steps: 1\n" }
  })
}

test "check still counts the other routines when one is refused" with scenarios {
  source = "routine lever swell end routine a: push 1 wait jump a routine a: push 1 jump a"
  with_rolls("{source} routine end", () => {
    expect run_command("check rolls --steps 50 --pianist 7") == CommandResult {
      exit_code: 1,
      stdout: "the same to the end: 2\nthe same for 50 steps: 1\n",
      stderr: "pianola: routine 3: refused: paths reach byte 0 with stack depths of both 0 and 1\n",
    }
  })
}

test "check reports each routine whose pseudocode differs, and doesn't count it" with scenarios {
  scenarios.run(check_with_a_slip, autostart: false, () => {
    differing = "routine beat sustain end routine a: beat sustain jump a"
    write_file("rolls", archive_of("{differing} routine beat soft end"))
    expect run_command("--steps 50") == CommandResult {
      exit_code: 1,
      stdout: "the same to the end: 1\n",
      stderr: "pianola: routine 1: the pseudocode sends different commands\n"
        + "pianola: routine 2: the pseudocode sends different commands\n",
    }
  })
}

test "check follows the path that the chosen pianist takes" with scenarios {
  scenarios.run(check_with_a_slip, autostart: false, () => {
    lever = Piano(3).sense(:lever)
    write_file(
      "rolls",
      archive_of("routine lever push {lever} eq jump_if_zero z beat sustain z: end"),
    )
    expect run_command("--pianist 3").exit_code == 1
    expect run_command("").exit_code == 0
  })
}

test "a routine gets a million steps by default" with scenarios {
  with_rolls("routine a: jump a", () => {
    expect run_command("check rolls").stdout
      == "the same to the end: 0\nthe same for 1000000 steps: 1\n"
  })
}

// --routine

test "--routine handles and reports one routine, under its own number" with scenarios {
  with_rolls(
    "routine end routine push 1 routine push 7 dup drop store v3 load v3 sustain end",
    () => {
      expect run_command("decompile rolls --routine 3")
        == CommandResult { stdout: "routine 3 \{\n  v3 = 7\n  sustain(v3)\n}\n" }
      expect run_command("play rolls --routine 3")
        == CommandResult { stdout: "routine 3\n  sustain(7)\n" }
      expect run_command("{each("play", "decompile")} rolls --routine 2") == CommandResult {
        exit_code: 1,
        stderr: "pianola: routine 2: refused: the code is truncated: a path runs off its end\n",
      }
    },
  )
}

test "--routine says if an archive has no such routine" with scenarios {
  with_rolls("routine end routine end", () => {
    number = each(-1, 0, 3)
    expect run_command("{each("play", "decompile")} rolls --routine {number}")
      == CommandResult { exit_code: 1, stderr: "pianola: there's no routine {number}\n" }
  })
}

test "in pseudocode, --routine goes by the numbers that are written" with scenarios {
  with_no_files(() => {
    text = `routine 7 { loop { } } routine 5 { soft(5) }`
    expect run_command("play - --routine 5", input: text)
      == CommandResult { stdout: "routine 5\n  soft(5)\n" }
    expect run_command("play - --routine 2", input: text)
      == CommandResult { exit_code: 1, stderr: "pianola: there's no routine 2\n" }
  })
}

// assemble and generate

test "assemble prints an archive, and allows spellings that pseudocode doesn't" with scenarios {
  with_no_files(() => {
    source = "routine  # counts down\n  push 2 store v01\nloop:\n"
      + "  load v1 wait load v1 push 1 sub dup store v1 jump_unless_zero loop\n  end\n"
    expected = archive.pack([
      [0x08, 2, 0x0b, 1, 0x0a, 1, 0x66, 0x0a, 1, 0x08, 1, 0x31, 0x10, 0x0b, 1, 0x03, 4, 0, 0, 0, 0],
    ])

    expect run_command("assemble -", input: source) == printing(expected)
  })
}

test "of the generated routines, every fourth may be tangled" {
  for index, code in archive.unpack(generate(Generating { routines: 8, size: 2000 })) {
    expect pseudocode_of(code).contains("goto") == (index % 4 == 3)
  }
}

test "generate can make an archive of no routines" with scenarios {
  with_no_files(() => {
    expect run_command("generate --routines 0") == printing(concat(["ROLL", [0, 0, 0, 0]]))
  })
}

// Input and output that fail

test "input that can't be used" with scenarios {
  with_rolls("routine end", () => {
    expect run_command("play x")
      == CommandResult { exit_code: 2, stderr: "pianola: \"x\": no such file or folder\n" }
    expect run_command("assemble -", input: "routine hum") == CommandResult {
      exit_code: 1,
      stderr: "pianola: expected an instruction or a label, on line 1, column 9\n",
    }

    write_file("cut", (read_file_bytes("rolls") else [])[..12])
    expect run_command("play cut")
      == CommandResult { exit_code: 1, stderr: "pianola: the archive is truncated in routine 1\n" }
  })
}

test "a reader that goes away ends the tool with 141" with scenarios {
  with_rolls("routine end", () => {
    process = start_command("play rolls")
    process.close_output()
    expect process.wait_for_exit(1m) == 141
  })
}
