// These tests run the real main on a simulated machine.
import server/scenarios { CommandResult, run_command, start_command }

fn with_tool(scene: fn()) {
  scenarios.run(main, autostart: false, files: [("in", "laptops ann\r\nshow ann")], scene)
}

const empty_paper = "== ann's laptop ==\nThe paper is empty.\n\n"

test "each exit code" with scenarios {
  with_tool(() => {
    expect run_command("run in") == CommandResult { stdout: empty_paper }
    expect run_command("run -", input: "") == CommandResult {}
    expect run_command("run", input: "laptops ann\n\nshow ann\nshow bob\nshow ann\n")
      == CommandResult {
        exit_code: 1,
        stdout: empty_paper,
        stderr: "lemmas: line 4: no `laptops` line has named bob\n",
      }

    expect run_command("run x")
      == CommandResult { exit_code: 2, stderr: "lemmas: \"x\": no such file or folder\n" }
    expect run_command("--help").stdout.contains("usage")
  })
}

test "a wording can't send escapes to the terminal" with scenarios {
  with_tool(() => {
    expect run_command("run", input: "laptops ann\nann: state a: \u{1b}[2J\nshow ann\n").stdout
      == "== ann's laptop ==\nNot established:\n  ? a: \u{fffd}[2J\n\n"
  })
}

test "a direction mark is a mistake in a name, but not in a wording" with scenarios {
  with_tool(() => {
    input = "laptops ann\nann: assume ax: A\u{200f}.\nann: state lem\u{200f}ma: L.\n"
    expect run_command("run", input: input) == CommandResult {
      exit_code: 1,
      stderr: "lemmas: line 3: a name can't have a control character or a direction mark\n",
    }
  })
}

test "a reader that goes away ends the tool with 141" with scenarios {
  with_tool(() => {
    process = start_command("run in")
    process.close_output()
    expect process.wait_for_exit(1m) == 141
  })
}

test "an improvised script can be run" with scenarios {
  with_tool(() => {
    script = run_command("improvise --seed 3 --laptops 2").stdout
    played = run_command("run", input: script)
    expect played.exit_code == 0 and played.stdout.count("'s laptop ==") == 2
    expect run_command("improvise --laptops 0").exit_code == 2
  })
}

test "improvise refuses more than 50 laptops" with scenarios {
  with_tool(() => {
    for count in ["51", "222222222"] {
      refused = run_command("improvise --laptops {count}")
      expect refused.exit_code == 2
        and refused.stdout == ""
        and refused.stderr.contains("--laptops")
    }
  })
}
