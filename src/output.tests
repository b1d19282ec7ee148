// Runs `compile --output` on a simulated machine.
import server/scenarios {
  CommandResult, check_all_or_nothing, check_concurrent, main_host, read_file_bytes, run_command,
  start_command, write_file,
}
import ./main { with_rolls }
import ./samples { archive_of }

// What OUT may hold

test "a forgotten --into doesn't wipe the crate, whichever routine is mended" with scenarios {
  with_rolls("routine end routine end", () => {
    write_file("mend", "routine {each(1, 2)} \{ swell(90) }")
    expect run_command("compile mend --output rolls") == CommandResult {
      exit_code: 1,
      stderr: "pianola: the output has 2 routines, and the text only 1: to mend it, use --into\n",
    }

    expect read_file_bytes("rolls") == archive_of("routine end routine end")
  })
}

test "compile doesn't replace her text" with scenarios {
  with_rolls("routine end", () => {
    text = `routine 1 { swell(90) }`
    write_file("mend", text)
    expect run_command("compile mend {each("", "--into rolls")} --output ./mend") == CommandResult {
      exit_code: 1,
      stderr: "pianola: the output holds the text that's being compiled, which would be lost\n",
    }

    expect read_file_bytes("mend") == text.bytes
  })
}

test "OUT is replaced unless that loses routines or the text, wherever they come from"
    with scenarios {
  with_rolls("routine end routine end", () => {
    text = `routine 1 { } routine 2 { soft(2) }`

    // What OUT holds, and whether it's replaced without --into and with it.
    (held, by_new, by_mend): (List<u8>, Bool, Bool) = each(
      (archive_of("routine end"), true, true),
      (archive_of("routine end routine end"), true, true),
      (archive_of("routine end routine end routine end"), false, true),
      (concat(["ROLL", [0, 1, 0, 0]]), false, true),
      (concat(["ROLL", [255, 255, 255, 255, 7]]), false, true),
      (concat(["ROLL", [3, 0, 0]]), true, true),
      (concat(["roll", [3, 0, 0, 0]]), true, true),
      ([], true, true),
      (concat([text]), false, false),
      (concat([text, "\n"]), true, true),
    )

    write_file("text", text)
    write_file("out", held)
    (into, is_replaced) = each(("", by_new), ("--into rolls", by_mend))
    ran = run_command("compile {each("text", "-")} {into} --output out", input: text)
    expected = if is_replaced { archive_of("routine end routine push 2 soft end") } else { held }
    expect read_file_bytes("out") == expected
    expect ran.stdout == "" and ran.exit_code == Int(not is_replaced)
  })
}

test "if the text and OUT are both at fault, just one reason is given" with scenarios {
  with_rolls("routine end routine end", () => {
    (text, options, reason) = each(
      (`routine 1 { hum }`, "--output rolls", "expected a statement, on line 1, column 13"),
      ("", "--output rolls", "there are no routines to compile"),
      (
        `routine 1 { v1 = 1 level = 2 }`,
        "--names v1=level --output rolls",
        "the output has 2 routines, and the text only 1: to mend it, use --into",
      ),
      (
        `routine 2 { }`,
        "--output text",
        "routine 2 is where routine 1 should be: number them 1, 2, 3 and so on",
      ),
      (`routine 3 { }`, "--into rolls --output text", "the archive has no routine 3"),
      (`routine 1 { hum }`, "--into text --output text", "this isn't an archive of rolls"),
    )

    write_file("text", text)
    expect run_command("compile text {options}")
      == CommandResult { exit_code: 1, stderr: "pianola: {reason}\n" }
  })
}

// Failures while it's saved

test "OUT is replaced whole or not at all, whatever fails" with scenarios {
  with_rolls("routine end", () => {
    check_all_or_nothing("compile - --output rolls", input: `routine 1 { swell(9) }`)
  })
}

test "a crate is mended whole or not at all, whatever fails" with scenarios {
  with_rolls("routine end routine beat soft end", () => {
    check_all_or_nothing("compile - --into rolls --output rolls", input: `routine 1 { swell(9) }`)
  })
}

test "if the disk fails, compile's exit code says whether OUT was replaced" with scenarios {
  with_rolls("routine end", () => {
    (out, changes) = (each("rolls", "new"), each(0..8))
    before = read_file_bytes(out)
    main_host().edit_disk(disk => disk.failing_changes = [changes])
    exit_code = run_command("compile - --output {out}", input: `routine 1 { swell(9) }`).exit_code
    if exit_code == 0 {
      expect read_file_bytes(out) == archive_of("routine push 9 swell end")
    } else {
      expect exit_code == 2 and read_file_bytes(out) == before
    }
  })
}

// Runs that overlap

test "any two compiles to one file end as if they had taken turns" with scenarios {
  set_time_limit(120s)
  with_rolls("routine end routine end", () => {
    write_file("one", `routine 1 { swell(1) }`)
    write_file("two", `routine 2 { swell(2) }`)
    write_file("both", `routine 1 { soft(1) } routine 2 { soft(2) }`)
    write_file("spare", archive_of("routine beat wait end routine beat wait end"))
    out = each("rolls", "new")
    first = each("one --into {out}", "one --into spare", "both")
    second = each("two --into ./{out}", "two --into spare", "both")
    check_concurrent("compile {first} --output {out}", "compile {second} --output {out}", busy: [
      "has changed",
    ])
  })
}

test "a run that's waiting for its input neither blocks a mend nor undoes it" with scenarios {
  with_rolls("routine end routine end", () => {
    text = `routine 1 { swell(1) }`
    write_file("one", text)
    (sources, input) = each(
      ("- --into rolls", copy text.bytes),
      ("one --into -", archive_of("routine end routine end")),
    )
    waiting = start_command("compile {sources} --output rolls")
    expect waiting.wait_for_exit(1s) is none
    expect run_command("compile - --into rolls --output rolls", input: `routine 2 { swell(2) }`)
      == CommandResult {}

    waiting.type_bytes(input)
    waiting.close_input()
    expect waiting.wait_for_exit(1m) == 2 and waiting.stderr().contains("has changed")
    expect read_file_bytes("rolls") == archive_of("routine end routine push 2 swell end")
  })
}
