// These tests run the real main on a simulated machine.
import sim
import server/scenarios { CommandResult, becomes_true, run_command, start_command, write_file }

fn with_tool(scene: fn()) {
  scenarios.run(main, autostart: false, files: [("in", "laptops ann\r\nshow ann")], scene)
}

const empty_paper = "== ann's laptop ==\nThe paper is empty.\n\n"

test "each exit code" with scenarios {
  with_tool(() => {
    expect run_command("run in") == CommandResult { stdout: empty_paper }
    expect run_command("run -", input: "") == CommandResult {}
    expect run_command("run", input: "laptops ann\n\nshow ann\nshow bob\nshow ann\n")
      == CommandResult {
        exit_code: 1,
        stdout: empty_paper,
        stderr: "lemmas: line 4: no `laptops` line has named bob\n",
      }

    expect run_command("run missing.lemmas") == CommandResult {
      exit_code: 2,
      stderr: "lemmas: \"missing.lemmas\": no such file or folder\n",
    }

    expect run_command("--help").stdout.contains("usage")
  })
}

test "a wording can't send escapes to the terminal" with scenarios {
  with_tool(() => {
    expect run_command("run", input: "laptops ann\nann: state a: \u{1b}[2J\nshow ann\n").stdout
      == "== ann's laptop ==\nNot established:\n  ? a: \u{fffd}[2J\n\n"
  })
}

test "a direction mark is a mistake in a name, but not in a wording" with scenarios {
  with_tool(() => {
    input = "laptops ann\nann: assume ax: A\u{200f}.\nann: state lem\u{200f}ma: L.\n"
    expect run_command("run", input: input) == CommandResult {
      exit_code: 1,
      stderr: "lemmas: line 3: a name can't have a control character or a direction mark\n",
    }
  })
}

// A script's first four lines, after which t rests on ax, and what `show` then prints.
const small_script = "laptops ann\nann: assume ax: A\nann: state t: T\nann: prove t by p from ax\n"

const small_paper = "== ann's laptop ==\nEstablished, in reading order:\n"
  + "  ✓ ax: A\n      assumed\n  ✓ t: T\n      by ann/p from ax\n\n"

fn stopped_at(line: Int, mistake: Str, stdout: Str = "") -> CommandResult {
  CommandResult { exit_code: 1, stdout, stderr: "lemmas: line {line}: {mistake}\n" }
}

const invisible = "a name can't have an unusual space or an invisible character"

test "no-break spaces around from don't give a circle checkmarks" with scenarios {
  with_tool(() => {
    input = "laptops ann\nann: state lem: L\nann: state thm: T\nann: prove thm by p from lem\n"
      + "ann: prove lem by q\u{a0}from\u{a0}thm\nshow ann\n"
    expect run_command("run", input: input) == stopped_at(5, "{invisible} (U+00A0)")
  })
}

test "a rewording can't add a look-alike of its statement" with scenarios {
  (char, code) = each(("\u{a0}", "00A0"), ("\u{200b}", "200B"), ("\u{202f}", "202F"))
  with_tool(() => {
    input = "{small_script}show ann\nann: assume ax{char}: B\nshow ann\n"
    expect run_command("run", input: input) == stopped_at(6, "{invisible} (U+{code})", small_paper)
  })
}

test "the mistake gives a name's first invisible character" with scenarios {
  with_tool(() => {
    expect run_command("run", input: "laptops ann b\u{200b}o\u{ad}b\nshow ann\n")
      == stopped_at(1, "{invisible} (U+200B)")
  })
}

test "comments and wordings may have unusual spaces, and a name a non-joiner" with scenarios {
  with_tool(() => {
    input = "# Note\u{a0}: this is fine\nlaptops ann\n"
      + "ann: assume ax:choix : Soit\u{a0}X\u{202f}; alors\u{200b} Y\nann: state théorème: T\n"
      + "ann: prove théorème by p\u{200c}q from ax:choix\nshow ann\n"
    stdout = "== ann's laptop ==\nEstablished, in reading order:\n"
      + "  ✓ ax:choix: Soit\u{a0}X\u{202f}; alors\u{200b} Y\n      assumed\n"
      + "  ✓ théorème: T\n      by ann/p\u{200c}q from ax:choix\n\n"
    expect run_command("run", input: input) == CommandResult { stdout }
  })
}

const bad_break = "a line break must be LF or CR LF"

test "a comment doesn't swallow the next command" with scenarios {
  with_tool(() => {
    input = "{small_script}# fix it\u{2028}ann: retract t by p\nshow ann\n"
    expect run_command("run", input: input) == stopped_at(5, bad_break)
  })
}

test "a wording doesn't swallow the next command" with scenarios {
  gap = each("\u{2028}", " \u{85} ")
  with_tool(() => {
    input = "{small_script}show ann\nann: state u: U{gap}ann: retract t by p\nshow ann\n"
    expect run_command("run", input: input) == stopped_at(6, bad_break, small_paper)
  })
}

test "a script with CR line ends isn't one long comment" with scenarios {
  with_tool(() => {
    input = "# a story\n{small_script}show ann\n".replace("\n", "\r")
    expect run_command("run", input: input) == stopped_at(1, bad_break)
  })
}

test "CR LF ends a line, and another break may stand at its edge" with scenarios {
  with_tool(() => {
    input = "# a story\u{2028}\n\u{c}\n{small_script}ann: assume ax:f: X -> Y is onto\nshow ann\n"
    stdout = "== ann's laptop ==\nEstablished, in reading order:\n  ✓ ax: A\n      assumed\n"
      + "  ✓ ax:f: X -> Y is onto\n      assumed\n  ✓ t: T\n      by ann/p from ax\n\n"
    expect run_command("run", input: input.replace("\n", "\r\n")) == CommandResult { stdout }
  })
}

// Comments make this too long to be read in one piece.
fn long_script(wording: Str) -> Text {
  "laptops ann\n" + "ann: assume ax: {wording}\nshow ann\n{"#".repeat(3000)}\n".repeat(10)
}

test "whenever a script is saved, the run is all of one version" with scenarios {
  saved = each(long_script("new"), long_script("newer"), long_script("n"), "")
  operation = each(1..=12)
  with_tool(() => {
    write_file("script", long_script("old"))
    process = start_command("run script")
    (exit_code, had_begun) = sim.pause_at_file_operation(
      operation,
      1m,
      () => process.wait_for_exit(1m),
      _ => {
        write_file("script", saved)
        process.stdout() != ""
      },
    )
    if operation == 12 { expect had_begun is none }  // So no operation was left out.

    expect exit_code == 0
    expect process.stdout() == run_command("run", input: long_script("old")).stdout
      or (had_begun == false and process.stdout() == run_command("run", input: saved).stdout)
  })
}

test "a file may have a byte-order mark, CR LF and no last line end" with scenarios {
  with_tool(() => {
    write_file(
      "paper.lemmas",
      "\u{feff}laptops ann\r\n\r\nann: assume ax: A\tB.\r\nshow ann\r\nrestart ann",
    )
    stdout = "== ann's laptop ==\nEstablished, in reading order:\n"
      + "  ✓ ax: A\u{fffd}B.\n      assumed\n\n"
    expect run_command("run paper.lemmas")
      == stopped_at(5, "ann's laptop is already running", stdout)
  })
}

test "a file is divided into the same lines as standard input" with scenarios {
  start = each("", "\u{feff}", "\u{feff}\u{feff}", "\u{feff}\r", "\n\u{feff}")
  gap = each("\n", "\r\n", "\r\r\n", "\n\r\n", "\r")
  script = "{start}laptops ann{gap}show ann{gap}show {each("ann", "bob")}{each("", "\r", "\n")}"
  with_tool(() => {
    write_file("script", script)
    expect run_command("run script") == run_command("run", input: script)
  })
}

test "standard input runs a line at a time" with scenarios {
  with_tool(() => {
    process = start_command(each("run", "run -"))
    process.type_text("laptops ann\nshow ann\n")
    expect becomes_true(1s, () => process.stdout() == empty_paper)
    process.close_input()
    expect process.wait_for_exit(1m) == 0
  })
}

test "a reader that goes away ends the tool with 141" with scenarios {
  with_tool(() => {
    process = start_command("run in")
    process.close_output()
    expect process.wait_for_exit(1m) == 141
  })
}

test "an improvised script can be run" with scenarios {
  with_tool(() => {
    script = run_command("improvise --seed 3 --laptops 2").stdout
    played = run_command("run", input: script)
    expect played.exit_code == 0 and played.stdout.count("'s laptop ==") == 2
    expect run_command("improvise --laptops 0").exit_code == 2
  })
}

test "a seed always gives the same script" with scenarios {
  script = """
    seed 20
    laptops author1 author2
    author1: assume axiom: What everyone takes for granted.
    sync
    author2: state lemma1: Wording 2.
    author1: state lemma1: Wording 2.
    author1: prove lemma1 by idea1 from axiom
    author2: prove lemma1 by idea2 from axiom
    author2: prove lemma1 by idea1 from axiom
    author1: recheck lemma1 by author1/idea1
    tick 5
    split author2
    author2: prove lemma1 by idea1 from axiom
    heal
    author2: prove lemma1 by idea1 from axiom
    author2: retract lemma1 by author2/idea1
    author1: retract lemma1 by author2/idea2
    tick 4
    heal
    crash author2
    restart author2
    author1: prove lemma1 by idea1 from axiom
    author2: state lemma1: Wording 1.
    author1: recheck lemma1 by author1/idea1
    tick 3
    author2: recheck lemma1 by author1/idea1
    tick 4
    tick 5
    heal
    sync
    show author1
    show author2
    """
  with_tool(() => {
    expect run_command("improvise --seed 20 --laptops 2 --results 2 --steps 24")
      == CommandResult { stdout: "{script}\n" }
  })
}

test "improvise refuses more than 50 laptops" with scenarios {
  with_tool(() => {
    for count in ["51", "222222222"] {
      refused = run_command("improvise --laptops {count}")
      expect refused.exit_code == 2
        and refused.stdout == ""
        and refused.stderr.contains("--laptops")
    }
  })
}
