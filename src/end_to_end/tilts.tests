// Rolls that are near the limit or tied between two faces, and the warning when many are tilted.
import server/scenarios { run_command }
import ./helpers { Report, example_log, just_one, one_and_three, pooled, tilt_warning, with_tool }

test "the last limit that's given counts, and no listed tilt is rounded down to it" with scenarios {
  with_tool(() => {
    log = "0 0 7.3\n0 0 7.300000001\n0 0 97.3004\n0 0 187.3006\n"
    command = "d6.die - --tilt-limit 45 --tilt-limit 7.30 --euler zyx"
    expect run_command(command, input: log)
      == Report {
        ..just_one,
        warning: "3 of 4",
        limit: "7.3",
        tilted: [
          "line 2: 7.300000001 degrees from face 1",
          "line 3: 7.3004 degrees from face 3",
          "line 4: 7.301 degrees from face 6",
        ],
      }.outcome()
  })
}

// Each of these leans along the edge between the 1 and the 4, and they differ only in yaw.
test "turning a die on the table doesn't change which of two tied faces is tallied" with scenarios {
  with_tool(() => {
    log = "0 15.9 -45\n20 15.9 -45\n30 15.9 -45\n"
    outcome = run_command("d6.die - --tilt-limit 50 --euler zyx", input: log)
    expect outcome.exit_code == 0 and outcome.stdout.contains("\n   1      3\n")
  })
}

// Line 1 has the 1 at 50.000000001 degrees and the 3 at 50. Line 2 has both at 45.
test "a tied face that's above the limit isn't tallied, but may be named" with scenarios {
  with_tool(() => {
    log = "0 24.627121692138 45.000000000596\n0 0 45\n"
    expect run_command("d6.die - --tilt-limit 50 --euler zyx", input: log)
      == Report { ..one_and_three, limit: "50" }.outcome()
    expect run_command("d6.die - --tilt-limit 49 --euler zyx", input: log)
      == Report {
        ..just_one,
        warning: "1 of 2",
        limit: "49",
        tilted: ["line 1: 50 degrees from face 1"],
      }.outcome()
  })
}

test "a definition that leaves out two opposite faces gets a warning" with scenarios {
  with_tool(() => {
    sides = "read up\nface 2 1 0 0\nface 3 0 1 0\nface 4 0 -1 0\nface 5 -1 0 0\n"
    scenarios.write_file("sides.die", sides)
    outcome = run_command("sides.die - --tilt-limit 5 --euler zyx", input: example_log)
    expect outcome.exit_code == 0 and outcome.stderr == ""
    expect outcome.stdout.contains("p-value: 0.9573\n{tilt_warning("27 of 62")}\nToo tilted")
  })
}

test "malformed lines aren't among the rolls that the warning counts" with scenarios {
  with_tool(() => {
    log = "0 0 0\n0 -90 0\n0 0 90\n0 0 -90\n0 90 0\n{"0 0 180\n".repeat(3)}0 0 20\nnan 0 0\n"
    expect run_command(pooled, input: log)
      == Report {
        counts: [1, 1, 1, 1, 1, 3],
        chi_square: "2.500",
        p_value: "0.7765",
        warning: "1 of 9",
        tilted: ["line 9: 20 degrees from face 1"],
        malformed: ["line 10: field 1 isn't a finite number"],
      }.outcome()
  })
}
