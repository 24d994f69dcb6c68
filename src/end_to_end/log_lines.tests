// Which of a log's lines are rolls, which are passed over and which are malformed.
import server/scenarios { CommandResult, run_command }
import ./helpers {
  Report, example_log, one_and_six, one_three_and_six, pooled, quaternions, with_tool,
}

// This report is written out in full, to show the layout that `Report` stands for elsewhere.
test "a log with every kind of line" with scenarios {
  with_tool(() => {
    scenarios.write_file(
      "log",
      "\u{feff}# batch 7\r\n1,0,0,0\r\n\r\n0 1 0 0\n0.7 0.7\n0.966 0.259 0 0\n0.5 0.5 0.5 0.5",
    )
    expect run_command("d6.die log --tilt-limit 5 --quaternion wxyz") == CommandResult {
      exit_code: 1,
      stderr: "die-audit: the report lists malformed lines, starting at line 5\n",
      stdout: """
        Rolls: 4
        Called: 3

        Face  Count
           1      1
           2      0
           3      1
           4      0
           5      0
           6      1

        Chi-square: 3.000
        Degrees of freedom: 5
        p-value: 0.7
        With fewer than 30 called rolls, this p-value is only rough.
        Warning: 1 of 4 rolls were too tilted. Check the definition, the format and that +z is up.

        Too tilted to call (above 5 degrees): 1
          line 6: 30.018 degrees from face 1
        Malformed lines: 1
          line 5: expected 4 fields, but found 2

        """,
    }
  })
}

test "an empty log has no test" with scenarios {
  with_tool(() => {
    outcome = run_command("d6.die - --tilt-limit 1 --euler zyx")
    expect outcome.exit_code == 0 and outcome.stdout.contains("nothing to test")
  })
}

test "a tab-separated row of empty cells is listed" with scenarios {
  with_tool(() => {
    angles = "0\t0\t0\n\t\t\n\n   \n\t# paused\n0\t\t0\t180\n"
    expect run_command(pooled, input: angles)
      == Report { ..one_and_six, malformed: ["line 2: expected 3 fields, but found 0"] }.outcome()

    parts = "1\t0\t0\t0\r\n\t\t\t\r\n\r\n \t \r\n0\t1\t0\t0"
    expect run_command(quaternions, input: parts)
      == Report {
        ..one_and_six,
        malformed: [
          "line 2: expected 4 fields, but found 0",
          "line 4: expected 4 fields, but found 0",
        ],
      }.outcome()
  })
}

test "a quaternion is a roll if its length is from 0.98 to 1.02" with scenarios {
  with_tool(() => {
    log = "0.98 0 0 0\n0 1.02 0 0\n0.979 0 0 0\n0 1.021 0 0\n-0.7 -0.7 0 0\n"
    expect run_command("d6.die - --tilt-limit 0 --quaternion wxyz", input: log)
      == Report {
        ..one_three_and_six,
        limit: "0",
        malformed: [
          "line 3: the quaternion's length isn't within 0.02 of 1",
          "line 4: the quaternion's length isn't within 0.02 of 1",
        ],
      }.outcome()
  })
}

test "a line with a zero byte is listed, even if it's a comment" with scenarios {
  with_tool(() => {
    log = "# rig\0\0\0\0 0 90\n0 0 0\n# sound note\n\0\0\n0 0 1\080\n0 0 180\n"
    expect run_command(pooled, input: log)
      == Report {
        ..one_and_six,
        malformed: [
          "line 1: has a zero byte",
          "line 4: has a zero byte",
          "line 5: has a zero byte",
        ],
      }.outcome()
  })
}

test "zeros that run from the example's comment into its rolls are listed" with scenarios {
  with_tool(() => {
    log = concat([example_log[..20], List.filled(512, u8(0)), example_log[532..]])
    outcome = run_command(pooled, input: log)
    expect outcome.exit_code == 1 and outcome.stdout.starts_with("Rolls: 36\n")
    expect outcome.stdout.ends_with("Malformed lines: 1\n  line 1: has a zero byte\n")
  })
}
