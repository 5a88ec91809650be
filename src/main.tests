// These tests run the real main on a simulated machine.
import json
import server/scenarios { CommandResult, run_command, start_command }

const example: Str = embed "../examples/south.json"
const example_report: Str = embed "../examples/south.txt"

fn with_tool(scene: fn()) {
  scenarios.run(main, autostart: false, files: [("south.json", example)], scene)
}

test "it reads a file or standard input" with scenarios {
  with_tool(() => {
    for arguments in ["south.json", "-", ""] {
      expect run_command(arguments, input: example) == CommandResult { stdout: example_report }
    }
  })
}

test "it explains one employee's outcome" with scenarios {
  with_tool(() => {
    ann_and_bob = example_report.lines()[3..10].join("\n") + "\n"
    expect run_command("south.json --explain bob") == CommandResult { stdout: ann_and_bob }
    expect run_command("south.json --explain dev")
      == CommandResult { stdout: "  dev keeps north-lead.\n" }
    expect run_command("south.json --explain zed")
      == CommandResult { exit_code: 1, stderr: "depot-jobs: the employee zed isn't listed\n" }
  })
}

test "--json prints the whole settlement" with scenarios {
  with_tool(() => {
    printed = json.parse(run_command("south.json --json").stdout)
    expect printed.at("chains").decode<List<List<Text>>>()
      == [["ann", "bob", "eva"], ["cho"], ["fay"]]
    expect run_command("south.json --json --explain bob").exit_code == 2
  })
}

// Expects the example to be refused, once one piece of it is replaced.
fn expect_refusal(piece: Str, replacement: Str, message: Str) {
  expect run_command("", input: example.replace(piece, replacement))
    == CommandResult { exit_code: 1, stderr: "depot-jobs: {message}\n" }
}

test "a mistake in the input is named" with scenarios {
  with_tool(() => {
    expect_refusal(
      `"closing_depot": "south"`,
      `"closing_depot": "west"`,
      "the depot west isn't listed",
    )
    expect_refusal(
      `["east-loader"]`,
      `["east-loder"]`,
      "eva names the position east-loder, which isn't listed",
    )
    expect_refusal(
      `"position": "south-picker"`,
      `"position": "south-lead"`,
      "ann and fay both hold south-lead",
    )
    expect_refusal(
      `, "east": 80`,
      "",
      "ann has a travel limit, but there's no distance from south to east",
    )
    expect_refusal(
      `"is_protected"`,
      `"is_protectd"`,
      "employees.dev.is_protectd: line 33: is_protectd isn't allowed here. Did you mean is_protected?",
    )
    expect_refusal(`"fay"`, `"ann"`, "employees.ann: appears twice")
    expect_refusal(
      `"2023-05-15"`,
      `"2023-02-30"`,
      "employees.fay.service_date: must be a date, such as 2026-01-02",
    )
    expect_refusal(`655.50`, `-1`, "positions.north-driver.pay: must be at least 0")
    expect_refusal(`, "choices": []`, "", "employees.dev.choices: is needed")
  })
}

test "a choice of a kind has to have a depot and a kind, and nothing else" with scenarios {
  with_tool(() => {
    choices = `["east-loader"]`
    expect_refusal(choices, `[{"depot": "east"}]`, "employees.eva.choices[0].kind: is needed")
    expect_refusal(choices, `[{"kind": "loader"}]`, "employees.eva.choices[0].depot: is needed")
    expect_refusal(
      choices,
      `[{"depot": "east", "kind": "loader", "pay": 560}]`,
      "employees.eva.choices[0].pay: line 37: the name at column 78 isn't allowed here",
    )
    expect_refusal(
      choices,
      `[{"depot": "west", "kind": "loader"}]`,
      "eva chooses loader at west, but there's no such position",
    )
  })
}

test "a number is refused rather than rounded, and so is a null for protection" with scenarios {
  with_tool(() => {
    expect_refusal(
      `655.50`,
      `655.505`,
      "positions.north-driver.pay: must have at most 2 digits after the point",
    )
    expect_refusal(`"north": 30`, `"north": -1`, "depots.south.km_to.north: must be at least 0")
    expect_refusal(
      `"travel_limit_km": 40`,
      `"travel_limit_km": 40.5`,
      "employees.ann.travel_limit_km: must be a whole number",
    )
    expect_refusal(`true`, `null`, "employees.dev.is_protected: is null")
  })
}

test "is_reserved has to be true or false" with scenarios {
  with_tool(() => {
    path = "positions.north-driver.is_reserved"
    for value in [`"yes"`, `"true"`, `1`] {
      expect_refusal(`655.50`, `655.50, "is_reserved": ` + value, "{path}: must be true or false")
    }

    expect_refusal(`655.50`, `655.50, "is_reserved": null`, "{path}: is null")
  })
}

test "a closure without a required fact is refused" with scenarios {
  with_tool(() => {
    expect_refusal(example, "", "must be JSON, but is empty")
    expect_refusal(`, "pay": 655.50`, "", "positions.north-driver.pay: is needed")
    expect_refusal(`"service_date": "2023-05-15", `, "", "employees.fay.service_date: is needed")
  })
}

test "a missing file, and help" with scenarios {
  with_tool(() => {
    expect run_command("x")
      == CommandResult { exit_code: 2, stderr: "depot-jobs: \"x\": no such file or folder\n" }
    expect run_command("--help").stdout.contains("usage")
  })
}

test "a reader that goes away ends the tool with 141" with scenarios {
  with_tool(() => {
    process = start_command("south.json")
    process.close_output()
    expect process.wait_for_exit(1m) == 141
  })
}
