// Runs `compile` on a simulated machine. src/output.tests has the tests of guarding and saving OUT.
import server/scenarios { CommandResult, read_file_bytes, run_command, write_file }
import ./archive
import ./main { printing, with_no_files, with_rolls }
import ./samples { archive_of }

// Routines 2 and 4 are damaged, and routine 3 has bytes that its pseudocode doesn't show.
fn sample_crate() -> List<u8> {
  archive.pack([
    [0x08, 120, 0x60, 0x08, 4, 0x66, 0],
    [0x08, 5, 0x09, 1],
    [0x09, 7, 0, 0, 0, 0x10, 0x11, 0x0b, 3, 0x0a, 3, 0x62, 0, 0x08, 1, 0x66, 0],
    [0x08, 1, 0x01, 1, 0, 0, 0],
  ])
}

// A new archive

test "compile writes an archive that plays as its pseudocode does" with scenarios {
  with_no_files(() => {
    steps = List.filled_by(300, i => {
      "t{i + 1} = total + {i + 1} total = t{i + 1} * t{i + 1} % 101\n"
    })

    write_file(
      "new.txt",
      """
        routine 1 \{
          v0 = 9
          first_beat = 3
          wait(first_beat)
          level = 40
          while level < 70 \{
            swell(level + lift)  # lift is 0 the first time
            t1 = level / 10
            lift = t1 * t1
            level = level + 10
          }
          fade(v0, beat())
        }

        routine 2 \{ {steps.join("")} swell(total) }
        """,
    )

    expect run_command("compile new.txt --output new.bin") == CommandResult {}
    expect run_command("play {each("new.bin", "new.txt")}") == CommandResult {
      stdout: "routine 1\n  wait(3)\n  swell(40)\n  swell(66)\n  swell(85)\n  fade(9, 3)\n"
        + "routine 2\n  swell(96)\n",
    }
  })
}

test "compile prints its archive" with scenarios {
  with_no_files(() => {
    expected = archive_of("routine push 9 swell end")
    write_file("text", `routine 1 { swell(9) }`)
    printed = run_command(each("compile text", "compile text --output -"))
    expect printed == printing(expected)
  })
}

test "a refused compile says why, and writes nothing" with scenarios {
  with_rolls("routine end", () => {
    (text, reason) = each(
      (
        "routine 1 \{ wait(1) }\nroutine 2 \{ level = 80 swell(levle) }",
        "levle is read, but is set nowhere in its routine, on line 2, column 30",
      ),
      (
        `routine 1 { swell(120) wait(4) } routine 3 { v3 = 7 sustain(v3) }`,
        "routine 3 is where routine 2 should be: number them 1, 2, 3 and so on",
      ),
      ("", "there are no routines to compile"),
      ("ROLL", "expected `routine`, on line 1, column 1"),
    )

    expect run_command("compile - {each("", "--output rolls", "--output new")}", input: text)
      == CommandResult { exit_code: 1, stderr: "pianola: {reason}\n" }
    expect read_file_bytes("rolls") == archive_of("routine end") and read_file_bytes("new") is none
  })
}

test "a rename that misses one place is refused" with scenarios {
  with_no_files(() => {
    text = "routine 1 \{\n  lift = lever() / 8\n  swell(lift + v7)\n"
      + "  if t1 > 10 \{\n    sustain(127)\n  }\n}\n"
    expect run_command("{each("compile", "play")} -", input: text) == CommandResult {
      exit_code: 1,
      stderr: "pianola: t1 is read, but is set nowhere in its routine, on line 4, column 6\n",
    }
  })
}

test "compile exits with 2 for a file that it can't read or write" with scenarios {
  with_no_files(() => {
    expect run_command("compile x")
      == CommandResult { exit_code: 2, stderr: "pianola: \"x\": no such file or folder\n" }
    expect run_command("compile - --output x/y", input: `routine 1 { }`)
      == CommandResult { exit_code: 2, stderr: "pianola: \"x/y\": no such file or folder\n" }
  })
}

// A mend

test "a crate is mended in place, and its other damage isn't reported" with scenarios {
  with_no_files(() => {
    write_file("crate", sample_crate())
    write_file("mend", `routine 4 { depth = 30 soft(depth) } routine 1 { swell(90) wait(4) }`)
    expect run_command("compile mend --into crate --output crate") == CommandResult {}
    expect run_command("play crate") == CommandResult {
      exit_code: 1,
      stdout: "routine 1\n  swell(90)\n  wait(4)\nroutine 3\n  sustain(7)\nroutine 4\n  soft(30)\n",
      stderr: "pianola: routine 2: refused: the code is truncated in the instruction at byte 2\n",
    }
  })
}

test "a crate with nothing to mend comes out as it went in" with scenarios {
  with_no_files(() => {
    text = "# nothing to mend here\nroutine 1 \{ swell(120) wait( 4 ) }\n\n"
      + "routine 3 \{\n    v3=7  # the depth\n\n    sustain(v3)\n}\n"
    write_file("crate", sample_crate())
    write_file("mend", text)
    expected = printing(sample_crate())
    expect run_command("compile - --into crate", input: text) == expected
    expect run_command("compile mend --into -", input: sample_crate()) == expected
  })
}

test "a mend that's refused halfway leaves the crate as it was" with scenarios {
  with_rolls("routine end", () => {
    text = `routine 1 { soft(1) } routine 2 { }`
    expect run_command("compile - --into rolls --output rolls", input: text)
      == CommandResult { exit_code: 1, stderr: "pianola: the archive has no routine 2\n" }
    expect read_file_bytes("rolls") == archive_of("routine end")
  })
}

test "an ARCHIVE that can't be read is exit 2, whatever the text is" with scenarios {
  with_no_files(() => {
    expect run_command("compile - --into x", input: [0xff])
      == CommandResult { exit_code: 2, stderr: "pianola: \"x\": no such file or folder\n" }
    both = run_command("compile - --into -", input: `routine 1 { }`)
    expect both.exit_code == 2 and both.stdout == "" and both.stderr.contains("standard input")
  })
}
