// Runs `decompile` and `compile` with `--names`, on a simulated machine.
import server/scenarios { CommandResult, run_command }
import ./main { with_no_files, with_rolls }

const swelling = "routine push 40 store v3 push 2 store v30 push 0 store v8 loudness "
  + "a: load v8 push 4 lt jump_if_zero z load v3 lever add dup swell store v3 load v30 wait "
  + "load v8 push 1 add store v8 jump a z: load v3 fade end "

const tangled = "routine push 4 store v8 lever jump_if_zero b a: push 60 load v8 accent "
  + "b: load v8 push 1 sub store v8 push 1 wait load v8 push 0 gt jump_unless_zero a end "

const pedalling = "routine push 7 store v0 pedal store v127 load v0 load v127 max sustain end "
const truncated = "routine push 5 "

const tangled_with_bar = """
  routine 2 \{
    bar = 4
    if lever() == 0 \{
      goto at_15
    }
  at_10:
    accent(60, bar)
  at_15:
    bar = bar - 1
    wait(1)
    if bar > 0 \{
      goto at_10
    }
  }

  """

// How a routine uses a name, which the LIST may give to the variable that's drawn for it.
type Use = unlisted | by_name | by_number | listed_but_unused

test "a wrong LIST is a wrong command line, whatever FILE is" with scenarios {
  with_rolls(pedalling, () => {
    (list, problem) = each(
      ("v0=depth,v3=tempo", `"v3=tempo" has a name that pseudocode doesn't allow`),
      ("v0=t1", `"v0=t1" has a name that's v, s or t and then digits`),
      ("v0=depth,v127=depth", `"v127=depth" has a name that's already listed`),
      ("v0=depth,v0=held", `"v0=held" has a variable that's already listed`),
      ("v256=depth", `"v256=depth" doesn't start with one of v0 to v255`),
      ("-v0=depth", `"-v0=depth" doesn't start with one of v0 to v255`),
      ("v0=depth,", `"" isn't a variable, then =, then a name`),
    )

    command = each("decompile", "compile", "compile --into missing")
    expect run_command("{command} {each("rolls", "missing", "-")} --names {list}", input: "junk")
      == CommandResult { exit_code: 2, stderr: "pianola: in --names, {problem} (see --help)\n" }
  })
}

// decompile

test "--names shows her names in every routine" with scenarios {
  with_rolls(swelling + tangled, () => {
    expect run_command("decompile rolls --names v8=bar,v3=level") == CommandResult {
      stdout: """
        routine 1 \{
          level = 40
          v30 = 2
          bar = 0
          s0 = loudness()
          while bar < 4 \{
            t1 = level + lever()
            swell(t1)
            level = t1
            wait(v30)
            bar = bar + 1
          }
          fade(s0, level)
        }

        {tangled_with_bar}
        """,
    }
  })
}

test "--names works with --routine, and may name a variable that isn't used" with scenarios {
  with_rolls(swelling + truncated + pedalling, () => {
    expect run_command("decompile rolls --names v127=held_2,v255=spare,v0=v --routine 3")
      == CommandResult {
        stdout: "routine 3 \{\n  v = 7\n  held_2 = pedal()\n  sustain(max(v, held_2))\n}\n",
      }
  })
}

test "with --names, a damaged routine is still reported" with scenarios {
  with_rolls(truncated + tangled, () => {
    expect run_command("decompile rolls --names v8=bar") == CommandResult {
      exit_code: 1,
      stdout: tangled_with_bar,
      stderr: "pianola: routine 1: refused: the code is truncated: a path runs off its end\n",
    }
  })
}

// compile

test "after a mend with --names, her names are on the same values" with scenarios {
  with_no_files(() => {
    original = `routine 1 { v1 = 40 v0 = 0 while v0 < 4 { swell(v1) v0 = v0 + 1 } } `
      + `routine 2 { v1 = 7 sustain(v1) }`
    expect run_command("compile - --output rolls", input: original) == CommandResult {}

    naming = "--names v1=level,v0=bar,v2=spare"
    shown = run_command("decompile rolls {naming}").stdout
    mended = shown
      .replace("level = 40", "level = 50")
      .replace("swell(level)", "lift = lever() / 8\n    swell(level + lift)")
    expect run_command(
      "compile - {each("", "--into rolls")} --output rolls {naming}",
      input: mended,
    ) == CommandResult {}
    expect run_command("decompile rolls {naming}").stdout == mended.replace("lift", "v3")
  })
}

test "a listed variable holds just what she put in it" (all_uses: [Use; 6], order: [u8; 6])
    with scenarios {
  variables = List.filled_by(6, i => i).sorted_by(i => order[i])
  var list = "v255=spare", sets = "", reads = ""
  for i, use in all_uses {
    if use != :unlisted { list.add(",v{variables[i]}=name_{i}") }
    if use == :listed_but_unused { continue }
    spelled = if use == :by_number { "v{variables[i]}" } else { "name_{i}" }
    sets.add("{spelled} = {i} ")
    reads.add("soft({spelled}) ")
  }

  with_rolls("routine beat wait end", () => {
    text = "routine 1 \{ {sets} {reads} }"
    command = "compile - {each("", "--into rolls")} --output rolls --names {list}"
    expect run_command(command, input: text) == CommandResult {}
    expect run_command("play rolls") == run_command("play -", input: text)

    // Each name was set to its own number, so a value says whose it is.
    shown = run_command("decompile rolls --names {list}").stdout
    for i, use in all_uses {
      for value in 0..6 {
        is_hers = value == i and use is :by_name | :by_number
        expect shown.contains("name_{i} = {value}") == is_hers
      }
    }
  })
}

test "a routine that has both a variable and her name for it is refused" with scenarios {
  with_no_files(() => {
    text = `routine 1 { level = 50 v1 = 8 fade(level, v1) }`
    expect run_command("compile - --names v0=bar,v1=level", input: text) == CommandResult {
      exit_code: 1,
      stderr: "pianola: routine 1: it has both sides of v1=level, so choose one\n",
    }
  })
}
