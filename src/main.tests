// The command line, and files that can't be used. The rest of the tests that run the whole command
// are in end_to_end/, with a file for each topic.
import server/scenarios { run_command }
import ./end_to_end/helpers { Report, by_die, pooled, quaternions, refusal, with_tool }
import ./samples { Shape }

test "the options decide what a line means" with scenarios {
  with_tool(() => {
    for (options, line, face) in [
      ("--quaternion wxyz", "1 0 0 0", 1),
      ("--quaternion xyzw", "1 0 0 0", 6),
      ("--euler xyz", "90 90 0", 3),
      ("--euler xyz --fixed-axes", "90 90 0", 5),
      ("--euler yxz", "90 90 0", 5),
      ("--euler xyz --radians", "-1.57 0 0", 4),
      ("--euler xyz --fixed-axes --radians", "1.57 1.57 0", 5),
    ] {
      outcome = run_command("d6.die - --tilt-limit 1 {options}", input: line)
      expect outcome.exit_code == 0 and outcome.stderr == ""
      expect outcome.stdout.contains("\n   {face}      1\n")
    }
  })
}

test "an order that repeats an axis may be about fixed axes, in radians" with scenarios {
  with_tool(() => {
    log = "1.5708 1.5708 0\n0 1.5708 1.5708\n-1.5708 1.5708 2\n0 3.1416 0\n6.2832 0.2 1\n"
    command = "d6.die - --tilt-limit 5 --euler zxz --fixed-axes --radians"
    expect run_command(command, input: log)
      == Report {
        counts: [0, 1, 1, 0, 1, 1],
        chi_square: "2.000",
        p_value: "0.8491",
        warning: "1 of 5",
        tilted: ["line 5: 11.459 degrees from face 1"],
      }.outcome()
  })
}

test "a wrong command line is refused" with scenarios {
  with_tool(() => {
    expect run_command("d6.die - --euler zyx") == refusal("--tilt-limit is needed (see --help)")
    for limit in ["-1", "180.1"] {
      expect run_command("d6.die - --tilt-limit {limit} --euler zyx")
        == refusal("--tilt-limit must be 0 to 180 (see --help)")
    }

    expect run_command("d6.die - --tilt-limit 5.0000000001 --euler zyx")
      == refusal("--tilt-limit has to be a number with at most 9 decimal places (see --help)")

    for formats in ["", "--euler zyx --quaternion wxyz"] {
      expect run_command("d6.die - --tilt-limit 5 {formats}")
        == refusal("exactly one of --quaternion and --euler is needed (see --help)")
    }

    for flag in ["--radians", "--fixed-axes"] {
      expect run_command("{quaternions} {flag}")
        == refusal("--fixed-axes and --radians only go with --euler (see --help)")
    }
  })
}

test "a wrong alpha is refused" with scenarios {
  with_tool(() => {
    for alpha in ["0.01", "0.05"] {
      expect run_command("{pooled} --alpha {alpha}", input: "A 0 0 0\n")
        == refusal("--alpha only goes with --by-die (see --help)")
    }

    for alpha in ["1", "0", "-0.05", "5"] {
      expect run_command("{by_die} --alpha {alpha}", input: "A 0 0 0\n")
        == refusal("--alpha: must be above 0 and below 1 (see --help)")
    }

    for alpha in ["0.0500000001", "5%", "nan"] {
      expect run_command("{by_die} --alpha {alpha}")
        == refusal("--alpha has to be a number with at most 9 decimal places (see --help)")
    }

    for alpha in ["0.000000001", "0.999999999"] {
      expect run_command("{by_die} --alpha {alpha}").stdout.contains("(alpha {alpha})")
    }
  })
}

test "--header is in the help, and doesn't apply to the definition" with scenarios {
  with_tool(() => {
    expect run_command("--help").stdout.contains("--header ")

    scenarios.write_file("titled.die", "kind number x y z\n{Shape.d6.definition()}")
    command = "titled.die - --tilt-limit 5 --euler zyx"
    expect run_command(command).exit_code == 2
    expect run_command("{command} --header") == run_command(command)
  })
}

test "a missing file or a wrong definition gives no report" with scenarios {
  with_tool(() => {
    scenarios.write_file("bad.die", "read up\nface 1 0 0 0\n")
    expect run_command("bad.die - --tilt-limit 5 --euler zyx")
      == refusal("bad.die: line 2: a face's direction can't be 0 0 0")
    for files in ["gone -", "d6.die gone"] {
      expect run_command("{files} --tilt-limit 5 --euler zyx")
        == refusal(`"gone": no such file or folder`)
    }
  })
}

test "a log that opens but can't be read gives no report" with scenarios {
  with_tool(() => {
    scenarios.write_file("logs/monday", "0 0 0\n")
    expect run_command("d6.die logs --tilt-limit 5 --euler zyx") == refusal(`"logs": it's a folder`)
  })
}
