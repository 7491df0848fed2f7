// These tests run the real main on a simulated machine.
import server/scenarios { CommandResult, run_command, write_file }

const job = `
  {
    "panel": {
      "phase_count": 2,
      "columns": [
        [{"phase": "A"}, {"phase": "B"}],
        [{"phase": "A"}, {"phase": "B", "accepts_tandem": true}]
      ]
    },
    "installed": [{"breaker": {"name": "Hall", "loads": {"single": 500}}, "column": 2, "row": 1}],
    "new": [
      {"name": "Dryer", "loads": {"multipole": [2600, 2400]}},
      {"name": "Bedrooms", "loads": {"tandem": [300, 200]}}
    ]
  }
  `

fn with_tool(scene: fn()) { scenarios.run(main, autostart: false, scene) }

fn failure(exit_code: u8, message: Str) -> CommandResult {
  CommandResult { exit_code, stderr: "panel-allocator: {message}\n" }
}

// Runs the command on `job`, with one part of it changed.
fn run_changed(from: Str, to: Str) -> CommandResult {
  run_command("-", input: job.replace(from, to))
}

test "prints placements and totals, for a file or for standard input" with scenarios {
  expected = `{"placements":[`
    + `{"breaker":{"name":"Hall","loads":{"single":500}},"column":2,"row":1},`
    + `{"breaker":{"name":"Dryer","loads":{"multipole":[2600,2400]}},"column":1,"row":1},`
    + `{"breaker":{"name":"Bedrooms","loads":{"tandem":[300,200]}},"column":2,"row":2}],`
    + `"totals":[{"phase":"A","load":3100},{"phase":"B","load":2900}],"gap":200,"is_optimal":true}`
  with_tool(() => {
    write_file("job.json", job)
    expect run_command("job.json") == CommandResult { stdout: json.pretty(expected) + "\n" }
    expect run_command("-", input: job) == run_command("job.json")
  })
}

test "says when --max-steps cut the search short" with scenarios {
  // The first layout is 200 apart, and no one move or swap betters it.
  loads =
    [900, 700, 500, 300, 300, 100].map(load => `{"name": "", "loads": {"single": ` + "{load}}}")
  column = `[{"phase": "A"}, {"phase": "B"}]`
  input = `{"panel": {"phase_count": 2, "columns": [`
    + [column; 4].join(",")
    + `]}, "new": [`
    + loads.join(",")
    + "]}"
  with_tool(() => {
    expect run_command("- --max-steps 0", input: input).stdout
      .ends_with("200,\n  \"is_optimal\": false\n}\n")
    expect run_command("- --max-steps 99", input: input).stdout
      .ends_with(" 0,\n  \"is_optimal\": true\n}\n")
    expect run_command("- --max-steps -1", input: input).exit_code == 2
  })
}

test "exits with 1 if the breakers won't fit" with scenarios {
  with_tool(() => {
    expect run_changed("true", "false") == failure(1, `new[1] ("Bedrooms") fits in no free slot`)
    expect run_changed(`"tandem": [300`, `"multipole": [300`)
      == failure(1, "no arrangement holds all the new breakers")
  })
}

test "a breaker's name is quoted as JSON in a message" with scenarios {
  input = `
    {
      "panel": {"phase_count": 2, "columns": [[{"phase": "A"}, {"phase": "B"}]]},
      "new": [{"name": "Café \"east\"", "loads": {"tandem": [1, 1]}}]
    }
    `
  with_tool(() => {
    expect run_command("-", input: input)
      == failure(1, `new[0] ("Café \"east\"") fits in no free slot`)
  })
}

test "exits with 2 for a job that's wrong, and says where" with scenarios {
  (from, to, message) = each(
    (`"row": 1`, `"row": 3`, `installed[0] ("Hall") can't be there: it runs outside the panel`),
    ("500", "9000000000000000000", "the loads add up to more than 1,000,000,000,000,000,000"),
    ("500", "-500", `"installed[0].breaker.loads.single": a load can't be negative`),
    ("500", "12.5", `"installed[0].breaker.loads.single": must be a whole number`),
    ("2600, ", "", `"new[0].loads.multipole": a multipole breaker has at least two poles`),
    (`"B"`, `"C"`, `"panel": a panel with two phases has only A and B`),
    (`"phase_count": 2`, `"phase_count": 4`, `"panel.phase_count": must be 2 to 3`),
    ("installed", "instaled", `line 9: instaled isn't allowed here. Did you mean installed?`),
  )

  with_tool(() => { expect run_changed(from, to) == failure(2, message) })
}

test "too much load is reported first, and then a misplaced installed breaker" with scenarios {
  input = `
    {
      "panel": {"phase_count": 2, "columns": [[{"phase": "A"}, {"phase": "B"}]]},
      "installed": [
        {"breaker": {"name": "Hall", "loads": {"tandem": [100, 100]}}, "column": 1, "row": 1}
      ],
      "new": [{"name": "Has no place", "loads": {"multipole": [1, 1, 1]}}]
    }
    `
  with_tool(() => {
    expect run_command("-", input: input.replace("1, 1, 1", "1, 1, 1000000000000000000"))
      == failure(2, "the loads add up to more than 1,000,000,000,000,000,000")
    expect run_command("-", input: input)
      == failure(2, `installed[0] ("Hall") can't be there: that slot doesn't accept a tandem`)
  })
}

test "exits with 2 if a slot has null for blocked" with scenarios {
  input = `{"panel": {"phase_count": 2, "columns": [[{"phase": "A", "blocked": null}]]}, "new": []}`
  with_tool(() => {
    expect run_command("-", input: input) == failure(2, `"panel.columns[0][0].blocked": is null`)
  })
}

test "exits with 2 for a file that's missing" with scenarios {
  with_tool(() => {
    expect run_command("x") == failure(2, `"x": no such file or folder`)
  })
}

test "exits with 2 for an installed breaker with a pole in a blocked slot" with scenarios {
  input = `
    {
      "panel": {"phase_count": 2, "columns": [[{"phase": "A"}, {"phase": "B", "blocked": true}]]},
      "installed": [
        {"breaker": {"name": "Oven", "loads": {"multipole": [500, 500]}}, "column": 1, "row": 1}
      ],
      "new": []
    }
    `
  with_tool(() => {
    expect run_command("-", input: input)
      == failure(2, `installed[0] ("Oven") can't be there: it's in a blocked slot`)
    expect run_command("-", input: input.replace("true", "false")).exit_code == 0
  })
}

// Runs the command on `job`, with a restriction on the breaker that has this name.
fn run_restricted(name: Str, only: Str) -> CommandResult {
  run_changed("\"{name}\",", "\"{name}\", \"only\": {only},")
}

test "a breaker comes back with its restriction as it was given" with scenarios {
  only = each(`{}`, `{"rows":[9,2,1,1]}`, `{"phases":["C","B","A","B"],"columns":[7,1]}`)
  with_tool(() => {
    plain =
      json.encode(json.decode<panel_allocator.Allocation>(run_command("-", input: job).stdout))
    expected = plain.replace("2400]}", `2400]},"only":` + only)
    expect run_restricted("Dryer", only) == CommandResult { stdout: json.pretty(expected) + "\n" }
  })
}

test "exits with 2 for an installed breaker that breaks its own restriction" with scenarios {
  reason = "it's outside the places that it's restricted to"
  with_tool(() => {
    expect run_restricted("Hall", `{"phases": ["B"]}`)
      == failure(2, `installed[0] ("Hall") can't be there: ` + reason)
  })
}

test "exits with 1 if the breakers would only fit without their restrictions" with scenarios {
  with_tool(() => {
    expect run_restricted("Dryer", `{"rows": [1]}`)
      == failure(1, `new[0] ("Dryer") fits in no free slot`)
  })
}

test "exits with 2 for a restriction that's wrong, and says where" with scenarios {
  (only, message) = each(
    (`{"phases": []}`, `"new[0].only.phases": an empty list would allow no slot`),
    (`{"columns": []}`, `"new[0].only.columns": an empty list would allow no slot`),
    (`{"rows": []}`, `"new[0].only.rows": an empty list would allow no slot`),
    (`{"rows": [0]}`, `"new[0].only.rows[0]": columns and rows count from 1`),
    (`{"columns": [1, -1]}`, `"new[0].only.columns[1]": columns and rows count from 1`),
    (`{"phases": ["D"]}`, `"new[0].only.phases[0]": must be A, B or C`),
    (`{"row": [1]}`, `"new[0].only": line 11: row isn't allowed here. Did you mean rows?`),
    (`{"rows": null}`, `"new[0].only.rows": is null`),
    (`null`, `"new[0].only": is null`),
  )

  with_tool(() => { expect run_restricted("Dryer", only) == failure(2, message) })
}
