// These tests run the real main on a simulated machine.
import server/scenarios { CommandResult, run_command, start_command, write_file }

const example_home: [u8] = embed "../../examples/home.json"
const example_programs: [u8] = embed "../../examples/programs.json"
const example_report: [u8] = embed "../../examples/report.txt"
const expenses_home: [u8] = embed "../../examples/expenses-home.json"
const expenses_programs: [u8] = embed "../../examples/expenses-programs.json"
const expenses_report: [u8] = embed "../../examples/expenses-report.txt"

fn with_examples(scene: fn()) {
  scenarios.run(main, autostart: false, () => {
    write_file("home.json", example_home)
    write_file("programs.json", example_programs)
    scene()
  })
}

test "the example home gets the example report" with scenarios {
  with_examples(() => {
    expect run_command("home.json programs.json")
      == CommandResult { stdout: example_report.utf8_lossy() }
  })
}

test "the example with expenses gets its report, unless one is a stranger's" with scenarios {
  with_examples(() => {
    write_file("home.json", expenses_home)
    write_file("programs.json", expenses_programs)
    expect run_command("home.json programs.json")
      == CommandResult { stdout: expenses_report.utf8_lossy() }

    write_file("home.json", expenses_home.replace(`"person": "Ana"`, `"person": "Anna"`))
    expect run_command("home.json programs.json") == CommandResult {
      exit_code: 1,
      stderr: "screener: home.json: in entry 1 of `expenses`, nobody in the home is named Anna\n",
    }
  })
}

test "a flat amount that's a slip exits with 1, and says where" with scenarios {
  (field, flat, place) = each(
    (`"cap": 712`, "712.01", "[3]: has a `flat` that's above its `cap`"),
    (`"cap": 712`, "0", "[3].flat: has to be more than 0"),
    (`"cap": 712`, "-1", "[3].flat: can't be negative"),
    (`"standard": [204]`, "190", "[0]: has `standard`, so it can't have any other field"),
  )

  with_examples(() => {
    write_file("programs.json", expenses_programs.replace(field, "{field}, \"flat\": {flat}"))
    ended = run_command("home.json programs.json")
    expect ended.exit_code == 1 and ended.stdout == ""
    expect ended.stderr.starts_with("screener: programs.json: line ")
    expect ended.stderr.ends_with(": [0].tests[1].deductions{place}\n")
  })
}

test "a slip in either file exits with 1, names the file and prints no report" with scenarios {
  with_examples(() => {
    write_file("empty.json", "[]")
    write_file("nobody.json", `{"people": [], "buy_food_together": []}`)
    expect run_command("nobody.json programs.json")
      == CommandResult { exit_code: 1, stderr: "screener: nobody.json: nobody lives in the home\n" }
    expect run_command("home.json empty.json")
      == CommandResult { exit_code: 1, stderr: "screener: empty.json: there are no programs\n" }
  })
}

test "a slip in a value exits with 1, and names its file, line and path" with scenarios {
  with_examples(() => {
    write_file("null.json", expenses_programs.replace("712", "null"))
    expect run_command("home.json null.json") == CommandResult {
      exit_code: 1,
      stderr: "screener: null.json: line 16: [0].tests[1].deductions[3].cap: is null\n",
    }

    write_file("point.json", example_home.replace("1100", "1.100"))
    expect run_command("point.json programs.json") == CommandResult {
      exit_code: 1,
      stderr: "screener: point.json: line 8: people[2].incomes[0].amount: must have at most 2 digits"
        + " after the point\n",
    }
  })
}

test "a missing file or operand exits with 2" with scenarios {
  with_examples(() => {
    expect run_command("home.json x")
      == CommandResult { exit_code: 2, stderr: "screener: x: no such file or folder\n" }
    expect run_command("home.json").exit_code == 2
    expect run_command("--help").stdout.contains("usage")
  })
}

test "a reader that goes away ends the tool with 141" with scenarios {
  with_examples(() => {
    process = start_command("home.json programs.json")
    process.close_output()
    expect process.wait_for_exit(1m) == 141
  })
}
