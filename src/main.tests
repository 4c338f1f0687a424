// These tests run the real main on a simulated machine.
import server/scenarios { CommandResult, run_command }

const small_table = "Paid?,Action,Count\nyes,Wait,3\nno,Try again,1\n"

fn with_tool(scene: fn()) {
  scenarios.run(main, autostart: false, files: [("cases.csv", small_table)], scene)
}

test "a table is read from a file or from standard input" with scenarios {
  with_tool(() => {
    expect run_command("cases.csv") == CommandResult {
      stderr: "The chart has 3 boxes. The average call is asked 1.0 questions.\n",
    }

    expect run_command("-", input: small_table) == run_command("cases.csv")
  })
}

test "a mistake in the table exits with 1, and a missing file with 2" with scenarios {
  with_tool(() => {
    expect run_command("-", input: "Paid?,Action\nyes,\n")
      == CommandResult { exit_code: 1, stderr: "question-chart: row 2: it has no action\n" }
    expect run_command("x")
      == CommandResult { exit_code: 2, stderr: "question-chart: \"x\": no such file or folder\n" }
  })
}

test "conflicting rows are reported" with scenarios {
  with_tool(() => {
    expect run_command("-", input: "Paid?,Action\nyes,Wait\n-,Refund\n") == CommandResult {
      exit_code: 1,
      stderr: """
        Rows 2 and 3 demand different actions.
          Row 2: Wait
          Row 3: Refund
          Both fit a caller who answers:
            Paid? = yes
        question-chart: nothing was drawn, because rows conflict

        """,
    }
  })
}
