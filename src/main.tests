// These tests run the real main on a simulated machine.
import server/scenarios { CommandResult, run_command }
import ./end_to_end/helpers { by_die, example_log, pooled, refusal, tilt_warning, with_tool }
import ./samples { Shape }

const readme: [u8] = embed "../README.md"
const example_batch: [u8] = embed "../examples/batch.log"

test "the example prints what README.md shows" with scenarios {
  with_tool(() => {
    outcome = run_command("d6.die - --tilt-limit 5 --euler zyx", input: example_log)
    expect outcome.exit_code == 0
    indented = outcome.stdout.lines().map(line => if line == "" { "\n" } else { "    {line}\n" })
    expect readme.contains("prints\n\n{indented.join("")}\n")
  })
}

test "the options decide what a line means" with scenarios {
  with_tool(() => {
    for (options, line, face) in [
      ("--quaternion wxyz", "1 0 0 0", 1),
      ("--quaternion xyzw", "1 0 0 0", 6),
      ("--euler xyz", "90 90 0", 3),
      ("--euler xyz --fixed-axes", "90 90 0", 5),
      ("--euler yxz", "90 90 0", 5),
      ("--euler xyz --radians", "-1.57 0 0", 4),
      ("--euler xyz --fixed-axes --radians", "1.57 1.57 0", 5),
    ] {
      outcome = run_command("d6.die - --tilt-limit 1 {options}", input: line)
      expect outcome.exit_code == 0 and outcome.stderr == ""
      expect outcome.stdout.contains("\n   {face}      1\n")
    }
  })
}

// Each of these leans along the edge between the 1 and the 4, and they differ only in yaw.
test "turning a die on the table doesn't change which of two tied faces is tallied" with scenarios {
  with_tool(() => {
    log = "0 15.9 -45\n20 15.9 -45\n30 15.9 -45\n"
    outcome = run_command("d6.die - --tilt-limit 50 --euler zyx", input: log)
    expect outcome.exit_code == 0 and outcome.stdout.contains("\n   1      3\n")
  })
}

// Line 1 has the 1 at 50.000000001 degrees and the 3 at 50. Line 2 has both at 45.
test "a tied face that's above the limit isn't tallied, but may be named" with scenarios {
  with_tool(() => {
    log = "0 24.627121692138 45.000000000596\n0 0 45\n"
    expect run_command("d6.die - --tilt-limit 50 --euler zyx", input: log) == CommandResult {
      stdout: """
        Rolls: 2
        Called: 2

        Face  Count
           1      1
           2      0
           3      1
           4      0
           5      0
           6      0

        Chi-square: 4.000
        Degrees of freedom: 5
        p-value: 0.5494
        With fewer than 30 called rolls, this p-value is only rough.

        Too tilted to call (above 50 degrees): 0
        Malformed lines: 0

        """,
    }

    expect run_command("d6.die - --tilt-limit 49 --euler zyx", input: log) == CommandResult {
      stdout: """
        Rolls: 2
        Called: 1

        Face  Count
           1      1
           2      0
           3      0
           4      0
           5      0
           6      0

        Chi-square: 5.000
        Degrees of freedom: 5
        p-value: 0.4159
        With fewer than 30 called rolls, this p-value is only rough.
        Warning: 1 of 2 rolls were too tilted. Check the definition, the format and that +z is up.

        Too tilted to call (above 49 degrees): 1
          line 1: 50 degrees from face 1
        Malformed lines: 0

        """,
    }
  })
}

test "a wrong command line is refused" with scenarios {
  with_tool(() => {
    expect run_command("d6.die - --euler zyx") == refusal("--tilt-limit is needed (see --help)")
    for limit in ["-1", "180.1"] {
      expect run_command("d6.die - --tilt-limit {limit} --euler zyx")
        == refusal("--tilt-limit must be 0 to 180 (see --help)")
    }

    expect run_command("d6.die - --tilt-limit 5.0000000001 --euler zyx")
      == refusal("--tilt-limit has to be a number with at most 9 decimal places (see --help)")

    for formats in ["", "--euler zyx --quaternion wxyz"] {
      expect run_command("d6.die - --tilt-limit 5 {formats}")
        == refusal("exactly one of --quaternion and --euler is needed (see --help)")
    }

    for flag in ["--radians", "--fixed-axes"] {
      expect run_command("d6.die - --tilt-limit 5 --quaternion wxyz {flag}")
        == refusal("--fixed-axes and --radians only go with --euler (see --help)")
    }
  })
}

test "a missing file or a wrong definition gives no report" with scenarios {
  with_tool(() => {
    scenarios.write_file("bad.die", "read up\nface 1 0 0 0\n")
    expect run_command("bad.die - --tilt-limit 5 --euler zyx")
      == refusal("bad.die: line 2: a face's direction can't be 0 0 0")
    for files in ["gone -", "d6.die gone"] {
      expect run_command("{files} --tilt-limit 5 --euler zyx")
        == refusal(`"gone": no such file or folder`)
    }
  })
}

test "a log that opens but can't be read gives no report" with scenarios {
  with_tool(() => {
    scenarios.write_file("logs/monday", "0 0 0\n")
    expect run_command("d6.die logs --tilt-limit 5 --euler zyx") == refusal(`"logs": it's a folder`)
  })
}

// Orientations that show each face in turn, as `--euler zyx` for the d6 and `xyzw` for the d4.
const d6_poses: List<Text> = ["0 0 0", "0 -90 0", "0 0 90", "0 0 -90", "0 90 0", "0 0 180"]

const d4_poses: List<Text> = [
  "-0.6280 0.6280 0.0000 0.4597",
  "0.3251 0.3251 0.0000 0.8881",
  "-0.3251 -0.3251 0.0000 0.8881",
  "0.6280 -0.6280 0.0000 0.4597",
]

// The lines of a log in which the dice take turns, until each has its count of each face.
fn interleaved(poses: [Text], dice: [(Text, List<Int>)]) -> List<Text> {
  var turns = List<(Int, Text)>()
  for (name, counts) in dice {
    rolls = List.filled_by(poses.size, face => List.filled(counts[face], poses[face])).join([])
    for turn, pose in rolls { turns.push((turn, "{name} {pose}\n")) }
  }

  turns.sorted_by(turn => turn.0).map(turn => turn.1)
}

test "a bad die is found in a batch that passes when it's pooled" with scenarios {
  with_tool(() => {
    var lines = interleaved(d6_poses, [
      ("M2", [5, 5, 5, 5, 5, 5]),
      ("M10", [3, 3, 3, 3, 3, 15]),
      ("M1", [6, 4, 7, 3, 5, 5]),
    ])
    lines.insert(4, "M10 30 0 12.5\n")
    expect run_command(by_die, input: "# batch 7\n" + lines.join("")) == CommandResult {
      stdout: """
        Rolls: 91
        Called: 90

        Face  Count
           1     14
           2     12
           3     15
           4     11
           5     13
           6     25

        Chi-square: 8.667
        Degrees of freedom: 5
        p-value: 0.1231

        Die  Rolls  Called  1  2  3  4  5   6  Chi-square    p-value  Verdict
         M2     30      30  5  5  5  5  5   5       0.000          1     pass
        M10     31      30  3  3  3  3  3  15      24.000  0.0002171     fail
         M1     30      30  6  4  7  3  5   5       2.000     0.8491     pass

        Failed dice (alpha 0.05): 1 of 3 tested
          M10: face 6 has 15 of 30 called rolls
        Too tilted to call (above 5 degrees): 1
          line 6: 12.5 degrees from face 1 of die M10
        Malformed lines: 0

        """,
    }
  })
}

test "untested dice don't count toward the bounds" with scenarios {
  with_tool(() => {
    lines = interleaved(d6_poses, [
      ("B", [5, 8, 9, 8, 10, 20]),
      ("A", [0, 12, 12, 12, 12, 18]),
      ("C", [10, 10, 10, 10, 10, 10]),
      ("D", [29, 0, 0, 0, 0, 0]),
    ])
    expect run_command(by_die, input: lines.join("") + "D 0 0 20\nE 0 0 170\n") == CommandResult {
      stdout: """
        Rolls: 217
        Called: 215

        Face  Count
           1     44
           2     30
           3     31
           4     30
           5     32
           6     48

        Chi-square: 8.953
        Degrees of freedom: 5
        p-value: 0.1109

        Die  Rolls  Called   1   2   3   4   5   6  Chi-square   p-value   Verdict
          B     60      60   5   8   9   8  10  20      13.400   0.01991      fail
          A     66      66   0  12  12  12  12  18      15.818  0.007383      fail
          C     60      60  10  10  10  10  10  10       0.000         1      pass
          D     30      29  29   0   0   0   0   0           -         -  untested
          E      1       0   0   0   0   0   0   0           -         -  untested

        Failed dice (alpha 0.05): 2 of 3 tested, 2 untested
          B: face 6 has 20 of 60 called rolls
          A: face 1 has 0 of 66 called rolls
        Too tilted to call (above 5 degrees): 2
          line 216: 20 degrees from face 1 of die D
          line 217: 10 degrees from face 6 of die E
        Malformed lines: 0

        """,
    }
  })
}

test "no die fails after one has passed, even if it's within its own bound" with scenarios {
  with_tool(() => {
    lines = interleaved(d6_poses, [("A", [5, 8, 9, 8, 10, 20]), ("B", [20, 10, 8, 9, 8, 5])])
    log = lines.join("").replace(" ", ",")
    expect run_command("{by_die} --alpha 0.030", input: log) == CommandResult {
      stdout: """
        Rolls: 120
        Called: 120

        Face  Count
           1     25
           2     18
           3     17
           4     17
           5     18
           6     25

        Chi-square: 3.800
        Degrees of freedom: 5
        p-value: 0.5786

        Die  Rolls  Called   1   2  3  4   5   6  Chi-square  p-value  Verdict
          A     60      60   5   8  9  8  10  20      13.400  0.01991     pass
          B     60      60  20  10  8  9   8   5      13.400  0.01991     pass

        Failed dice (alpha 0.03): 0 of 2 tested
        Too tilted to call (above 5 degrees): 0
        Malformed lines: 0

        """,
    }
  })
}

test "a batch may be logged as quaternions, with names that look like numbers" with scenarios {
  with_tool(() => {
    scenarios.write_file("d4.die", Shape.d4.definition())
    lines = interleaved(d4_poses, [
      ("7", [5, 0, 10, 5]),
      ("07", [5, 10, 0, 5]),
      ("mould-3_b", [5, 5, 5, 5]),
    ])
    log = lines.join("").replace(" ", "\t").replace("\n", "\r\n")
    command = "d4.die - --tilt-limit 2 --quaternion xyzw --by-die --alpha 0.1"
    expect run_command(command, input: log) == CommandResult {
      stdout: """
        Rolls: 60
        Called: 60

        Face  Count
           1     15
           2     15
           3     15
           4     15

        Chi-square: 0.000
        Degrees of freedom: 3
        p-value: 1

              Die  Rolls  Called  1   2   3  4  Chi-square  p-value  Verdict
                7     20      20  5   0  10  5      10.000  0.01857     fail
               07     20      20  5  10   0  5      10.000  0.01857     fail
        mould-3_b     20      20  5   5   5  5       0.000        1     pass

        Failed dice (alpha 0.1): 2 of 3 tested
          7: face 2 has 0 of 20 called rolls
          07: face 2 has 10 of 20 called rolls
        Too tilted to call (above 2 degrees): 0
        Malformed lines: 0

        """,
    }
  })
}

test "a malformed line belongs to no die" with scenarios {
  with_tool(() => {
    log = "die,yaw,pitch,roll\na, 0, 0, 0\nA 0 0 180\n0 0 0\n,0,0,0\n#12 0 0 0\nA.1 0 0 nan\n"
      + "B 0 0 nan\n\t\t\t\n# 12 0 0 0\n"
      + "{"x".repeat(32)} 0 0 90\n{"x".repeat(33)} 0 0 90\nleft one,0,0,0\n"
    expect run_command(by_die, input: log) == CommandResult {
      exit_code: 1,
      stderr: "die-audit: the report lists malformed lines, starting at line 1\n",
      stdout: """
        Rolls: 3
        Called: 3

        Face  Count
           1      1
           2      0
           3      1
           4      0
           5      0
           6      1

        Chi-square: 3.000
        Degrees of freedom: 5
        p-value: 0.7
        With fewer than 30 called rolls, this p-value is only rough.

                                     Die  Rolls  Called  1  2  3  4  5  6  Chi-square  p-value   Verdict
                                       a      1       1  1  0  0  0  0  0           -        -  untested
                                       A      1       1  0  0  0  0  0  1           -        -  untested
        xxxxxxxxxxxxxxxxxxxxxxxxxxxxxxxx      1       1  0  0  1  0  0  0           -        -  untested

        Failed dice (alpha 0.05): 0 of 0 tested, 3 untested
        Too tilted to call (above 5 degrees): 0
        Malformed lines: 9
          line 1: field 2 isn't a finite number
          line 4: expected 4 fields, but found 3
          line 5: field 1 isn't a die's name
          line 6: field 1 isn't a die's name
          line 7: field 1 isn't a die's name
          line 8: field 4 isn't a finite number
          line 9: expected 4 fields, but found 0
          line 12: field 1 isn't a die's name
          line 13: field 1 isn't a die's name

        """,
    }
  })
}

test "a batch may have no rolls" with scenarios {
  with_tool(() => {
    scenarios.write_file("d4.die", Shape.d4.definition())
    command = "d4.die - --tilt-limit 5 --quaternion wxyz --by-die"
    expect run_command(command, input: "A 2 0 0 0\n1 0 0 0\n") == CommandResult {
      exit_code: 1,
      stderr: "die-audit: the report lists malformed lines, starting at line 1\n",
      stdout: """
        Rolls: 0
        Called: 0

        Face  Count
           1      0
           2      0
           3      0
           4      0

        No rolls were called, so there's nothing to test.

        Die  Rolls  Called  1  2  3  4  Chi-square  p-value  Verdict

        Failed dice (alpha 0.05): 0 of 0 tested
        Too tilted to call (above 5 degrees): 0
        Malformed lines: 2
          line 1: the quaternion's length isn't within 0.02 of 1
          line 2: expected 5 fields, but found 4

        """,
    }
  })
}

test "the example of a batch prints what README.md shows" with scenarios {
  with_tool(() => {
    outcome = run_command(by_die, input: example_batch)
    expect outcome.exit_code == 0
    (_, some(ending)) = outcome.stdout.cut_text("\n\nDie ") else panic("there's a table of dice")
    indented = "Die {ending}".lines().map(line => if line == "" { "\n" } else { "    {line}\n" })
    expect readme.contains("and then\n\n{indented.join("")}\n")
  })
}

test "a wrong alpha is refused" with scenarios {
  with_tool(() => {
    for alpha in ["0.01", "0.05"] {
      expect run_command("d6.die - --tilt-limit 5 --euler zyx --alpha {alpha}", input: "A 0 0 0\n")
        == refusal("--alpha only goes with --by-die (see --help)")
    }

    for alpha in ["1", "0", "-0.05", "5"] {
      expect run_command("{by_die} --alpha {alpha}", input: "A 0 0 0\n")
        == refusal("--alpha: must be above 0 and below 1 (see --help)")
    }

    for alpha in ["0.0500000001", "5%", "nan"] {
      expect run_command("{by_die} --alpha {alpha}")
        == refusal("--alpha has to be a number with at most 9 decimal places (see --help)")
    }

    for alpha in ["0.000000001", "0.999999999"] {
      expect run_command("{by_die} --alpha {alpha}").stdout.contains("(alpha {alpha})")
    }
  })
}

test "a row of titles is passed over, but has a line number" with scenarios {
  with_tool(() => {
    scenarios.write_file("rolls.log", "yaw,pitch,roll\n0,0,0\n0,-90,0\n30,0,12.5\n0,0,180\n")
    expect run_command("d6.die rolls.log --tilt-limit 5 --euler zyx --header") == CommandResult {
      stdout: """
        Rolls: 4
        Called: 3

        Face  Count
           1      1
           2      1
           3      0
           4      0
           5      0
           6      1

        Chi-square: 3.000
        Degrees of freedom: 5
        p-value: 0.7
        With fewer than 30 called rolls, this p-value is only rough.
        Warning: 1 of 4 rolls were too tilted. Check the definition, the format and that +z is up.

        Too tilted to call (above 5 degrees): 1
          line 4: 12.5 degrees from face 1
        Malformed lines: 0
        Column titles (line 1): yaw,pitch,roll

        """,
    }
  })
}

test "titles may follow a byte order mark, comments and blank lines" with scenarios {
  with_tool(() => {
    log = "\u{feff}# rig 2\r\n\r\n\"q0\",\"q1\",\"q2\",\"q3\"\r\n1,0,0,0\r\n0,1,0,0\r\n0.7071,0.7071,0,0\r\n"
    expect run_command("d6.die - --tilt-limit 5 --quaternion wxyz --header", input: log)
      == CommandResult {
        stdout: """
          Rolls: 3
          Called: 3

          Face  Count
             1      1
             2      0
             3      1
             4      0
             5      0
             6      1

          Chi-square: 3.000
          Degrees of freedom: 5
          p-value: 0.7
          With fewer than 30 called rolls, this p-value is only rough.

          Too tilted to call (above 5 degrees): 0
          Malformed lines: 0
          Column titles (line 3): "q0","q1","q2","q3"

          """,
      }
  })
}

test "a row of titles creates no die" with scenarios {
  with_tool(() => {
    scenarios.write_file(
      "rolls.log",
      "Die,Yaw (deg),Pitch (deg),Roll (deg)\nA,0,0,0\nB,0,90,0\nA,0,0,160\n",
    )
    expect run_command("d6.die rolls.log --tilt-limit 5 --euler zyx --by-die --header")
      == CommandResult {
        stdout: """
          Rolls: 3
          Called: 2

          Face  Count
             1      1
             2      0
             3      0
             4      0
             5      1
             6      0

          Chi-square: 4.000
          Degrees of freedom: 5
          p-value: 0.5494
          With fewer than 30 called rolls, this p-value is only rough.
          Warning: 1 of 3 rolls were too tilted. Check the definition, the format and that +z is up.

          Die  Rolls  Called  1  2  3  4  5  6  Chi-square  p-value   Verdict
            A      2       1  1  0  0  0  0  0           -        -  untested
            B      1       1  0  0  0  0  1  0           -        -  untested

          Failed dice (alpha 0.05): 0 of 0 tested, 2 untested
          Too tilted to call (above 5 degrees): 1
            line 4: 20 degrees from face 6 of die A
          Malformed lines: 0
          Column titles (line 1): Die,Yaw (deg),Pitch (deg),Roll (deg)

          """,
      }
  })
}

test "titles may have spaces and units, and needn't be ASCII" with scenarios {
  with_tool(() => {
    scenarios.write_file("rolls.log", "Yaw (°)\tPitch (°)\tRoll (°)\n0\t0\t-90\n45\t0\t90\n")
    expect run_command("d6.die rolls.log --tilt-limit 5 --euler zyx --header") == CommandResult {
      stdout: """
        Rolls: 2
        Called: 2

        Face  Count
           1      0
           2      0
           3      1
           4      1
           5      0
           6      0

        Chi-square: 4.000
        Degrees of freedom: 5
        p-value: 0.5494
        With fewer than 30 called rolls, this p-value is only rough.

        Too tilted to call (above 5 degrees): 0
        Malformed lines: 0
        Column titles (line 1): Yaw (°) Pitch (°) Roll (°)

        """,
    }
  })
}

test "a second row of titles is malformed" with scenarios {
  with_tool(() => {
    scenarios.write_file("rolls.log", "w x y z\n1 0 0 0\nw x y z\n0 1 0 0\n")
    expect run_command("d6.die rolls.log --tilt-limit 5 --quaternion wxyz --header")
      == CommandResult {
        exit_code: 1,
        stderr: "die-audit: the report lists malformed lines, starting at line 3\n",
        stdout: """
          Rolls: 2
          Called: 2

          Face  Count
             1      1
             2      0
             3      0
             4      0
             5      0
             6      1

          Chi-square: 4.000
          Degrees of freedom: 5
          p-value: 0.5494
          With fewer than 30 called rolls, this p-value is only rough.

          Too tilted to call (above 5 degrees): 0
          Malformed lines: 1
            line 3: field 1 isn't a finite number
          Column titles (line 1): w x y z

          """,
      }
  })
}

test "a log with only titles, or no rows, is an empty log" with scenarios {
  with_tool(() => {
    (format, log, ending) = each(
      ("--quaternion wxyz", "w,x,y,z", "Column titles (line 1): w,x,y,z\n"),
      ("--euler zyx", "# nothing was rolled\n\n", ""),
    )
    scenarios.write_file("rolls.log", log)
    expect run_command("d6.die rolls.log --tilt-limit 5 {format} --header") == CommandResult {
      stdout: """
        Rolls: 0
        Called: 0

        Face  Count
           1      0
           2      0
           3      0
           4      0
           5      0
           6      0

        No rolls were called, so there's nothing to test.

        Too tilted to call (above 5 degrees): 0
        Malformed lines: 0
        {ending}
        """,
    }
  })
}

test "titles are malformed without --header" with scenarios {
  with_tool(() => {
    scenarios.write_file("rolls.log", "yaw,pitch,roll\n0,0,0\n")
    expect run_command("d6.die rolls.log --tilt-limit 5 --euler zyx") == CommandResult {
      exit_code: 1,
      stderr: "die-audit: the report lists malformed lines, starting at line 1\n",
      stdout: """
        Rolls: 1
        Called: 1

        Face  Count
           1      1
           2      0
           3      0
           4      0
           5      0
           6      0

        Chi-square: 5.000
        Degrees of freedom: 5
        p-value: 0.4159
        With fewer than 30 called rolls, this p-value is only rough.

        Too tilted to call (above 5 degrees): 0
        Malformed lines: 1
          line 1: field 1 isn't a finite number

        """,
    }
  })
}

// Each format, with a roll in it.
const rolls_by_format: List<(Text, Text)> = [
  ("--quaternion wxyz", "1,0,0,0"),
  ("--quaternion xyzw --by-die", "A 1 0 0 0"),
  ("--euler zyx", "0 0 20"),
  ("--euler xyz --fixed-axes --radians --by-die", "7\t0\t0\t0"),
]

test "a row of titles gets the answer that it would as a comment, and a last line" with scenarios {
  with_tool(() => {
    (format, roll) = each(rolls_by_format)
    command = "d6.die - --tilt-limit 5 {format}"
    for before in ["", "\u{feff}", "# rig 2\n \n", "\t\t\n"] {
      for titles in ["w,x,y,z", "Die\tAngle 1\tAngle 2\tAngle 3", "Orientation"] {
        for after in ["", "\r\n{roll}\r\n", "\n{titles}\n0 0\n{roll}"] {
          commented = run_command(command, input: "{before}# {titles}{after}")
          shown = "Column titles (line {before.count("\n") + 1}): {titles.replace("\t", " ")}\n"
          expect run_command("{command} --header", input: "{before}{titles}{after}")
            == CommandResult { ..commented, stdout: commented.stdout + shown }
        }
      }
    }
  })
}

test "--header leaves a malformed first row listed, in a log with no titles" with scenarios {
  with_tool(() => {
    (format, roll) = each(rolls_by_format)
    command = "d6.die - --tilt-limit 5 {format}"
    for first in ["{roll}x", roll[..3], "#N/A,#N/A,#N/A", ",,", "w,x,y,z\r{roll}"] {
      for log in [first, "# w x y z\n{first}\n{roll}\n", "{first}\nw,x,y,z\n"] {
        expect run_command("{command} --header", input: log) == run_command(command, input: log)
      }
    }
  })
}

test "--header is in the help, and doesn't apply to the definition" with scenarios {
  with_tool(() => {
    expect run_command("--help").stdout.contains("--header ")

    scenarios.write_file("titled.die", "kind number x y z\n{Shape.d6.definition()}")
    command = "titled.die - --tilt-limit 5 --euler zyx"
    expect run_command(command).exit_code == 2
    expect run_command("{command} --header") == run_command(command)
  })
}

// The report of a 1 and a 6, as far as its list of malformed lines.
const one_and_six = """
  Rolls: 2
  Called: 2

  Face  Count
     1      1
     2      0
     3      0
     4      0
     5      0
     6      1

  Chi-square: 4.000
  Degrees of freedom: 5
  p-value: 0.5494
  With fewer than 30 called rolls, this p-value is only rough.

  Too tilted to call (above 5 degrees): 0

  """

test "titles with a zero byte are listed" with scenarios {
  with_tool(() => {
    log = "# rig 2\nyaw,pi\0\0\0\0,0,90\n0,0,0\n0,0,180\n"
    expect run_command("{pooled} --header", input: log) == CommandResult {
      exit_code: 1,
      stderr: "die-audit: the report lists malformed lines, starting at line 2\n",
      stdout: one_and_six + "Malformed lines: 1\n  line 2: has a zero byte\n",
    }
  })
}

test "a comment with a zero byte takes the first row's place" with scenarios {
  with_tool(() => {
    log = each("# rig\0\n0,0,0\n0,0,180\n", "# rig\0\nyaw,pitch,roll\n0,0,0\n")
    outcome = run_command("{pooled} --header", input: log)
    expect outcome.stdout.contains("  line 1: has a zero byte\n")
    expect outcome == run_command(pooled, input: log)
  })
}

fn roll_in_place_of_titles(line_number: Int) -> CommandResult {
  refusal(
    "line {line_number}: the log's first row reads as a roll, so leave out --header, "
      + "after making the row a comment if it is titles"
  )
}

test "--header refuses numbered titles, which could be a roll" with scenarios {
  with_tool(() => {
    expect run_command("{pooled} --header", input: "0,1,2\n0,0,90\n") == roll_in_place_of_titles(1)
    expect run_command("{by_die} --header", input: "Die,1,2,3\nA,0,0,90\n")
      == roll_in_place_of_titles(1)
    expect run_command("{by_die} --header", input: "# batch 7\n\nDie,10,20,30\nA,0,0,90\n")
      == roll_in_place_of_titles(3)
  })
}

test "--header refuses a log that starts with a roll, tilted or not" with scenarios {
  with_tool(() => {
    (format, roll) = each(rolls_by_format)
    command = "d6.die - --tilt-limit 5 {format} --header"
    for before in ["", "\u{feff}", "# w x y z\n", "\t\t\n \n"] {
      for after in ["", "\n{roll}\n", "\nw,x,y,z\n", "\r\n\0"] {
        expect run_command(command, input: "{before}{roll}{after}")
          == roll_in_place_of_titles(before.count("\n") + 1)
      }
    }
  })
}

test "numbered titles that aren't a roll are listed, and not refused" with scenarios {
  with_tool(() => {
    command = "d6.die - --tilt-limit 5 --quaternion wxyz --header"
    expect run_command(command, input: "0,1,2,3\n1,0,0,0\n0,1,0,0\n") == CommandResult {
      exit_code: 1,
      stderr: "die-audit: the report lists malformed lines, starting at line 1\n",
      stdout: one_and_six
        + "Malformed lines: 1\n  line 1: the quaternion's length isn't within 0.02 of 1\n",
    }
  })
}

test "a damaged first roll that's taken for titles is shown" with scenarios {
  with_tool(() => {
    row = each("ERR,ERR,ERR", `"0","0","90"`, "1e999 1e999 1e999")
    rolls = "0 0 0\n0 -90 0\n0 0 90\n0 0 -90\n0 90 0\n{"0 0 180\n".repeat(4)}0 0 20\n"
    expect run_command("{pooled} --header", input: "# yaw,pitch,roll\n{row}\n{rolls}")
      == CommandResult {
        stdout: """
          Rolls: 10
          Called: 9

          Face  Count
             1      1
             2      1
             3      1
             4      1
             5      1
             6      4

          Chi-square: 5.000
          Degrees of freedom: 5
          p-value: 0.4159
          With fewer than 30 called rolls, this p-value is only rough.

          Too tilted to call (above 5 degrees): 1
            line 12: 20 degrees from face 1
          Malformed lines: 0
          Column titles (line 2): {row}

          """,
      }
  })
}

table Cell  | logged: Str {
  word      | "yaw"
  error     | "ERR"
  number    | "0"
  quoted    | `"90"`
  too_large | "1e999"
  missing   | "#N/A"
  control   | "\u{1b}"
  zeroed    | "\0"
}

test "with --header, any first row is named by its line number" (first: Cell, rest: List<Cell>)
    with scenarios {
  with_tool(() => {
    row = ([first] + rest).map(cell => cell.logged).join(each(",", "\t"))
    (format, roll) = each(rolls_by_format)
    outcome =
      run_command("d6.die - --tilt-limit 5 {format} --header", input: "# rig\n{row}\n{roll}\n")
    match outcome.exit_code {
      0 => expect outcome.stdout.contains("\nColumn titles (line 2): ")
      1 => expect outcome.stdout.contains("\nMalformed lines: 1\n  line 2: ")
      else => expect outcome == roll_in_place_of_titles(2)
    }
  })
}

test "a definition that leaves out two opposite faces gets a warning" with scenarios {
  with_tool(() => {
    sides = "read up\nface 2 1 0 0\nface 3 0 1 0\nface 4 0 -1 0\nface 5 -1 0 0\n"
    scenarios.write_file("sides.die", sides)
    outcome = run_command("sides.die - --tilt-limit 5 --euler zyx", input: example_log)
    expect outcome.exit_code == 0 and outcome.stderr == ""
    expect outcome.stdout.contains("p-value: 0.9573\n{tilt_warning("27 of 62")}\nToo tilted")
  })
}

test "malformed lines aren't among the rolls that the warning counts" with scenarios {
  with_tool(() => {
    log = "0 0 0\n0 -90 0\n0 0 90\n0 0 -90\n0 90 0\n{"0 0 180\n".repeat(3)}0 0 20\nnan 0 0\n"
    expect run_command(pooled, input: log) == CommandResult {
      exit_code: 1,
      stderr: "die-audit: the report lists malformed lines, starting at line 10\n",
      stdout: """
        Rolls: 9
        Called: 8

        Face  Count
           1      1
           2      1
           3      1
           4      1
           5      1
           6      3

        Chi-square: 2.500
        Degrees of freedom: 5
        p-value: 0.7765
        With fewer than 30 called rolls, this p-value is only rough.
        Warning: 1 of 9 rolls were too tilted. Check the definition, the format and that +z is up.

        Too tilted to call (above 5 degrees): 1
          line 9: 20 degrees from face 1
        Malformed lines: 1
          line 10: field 1 isn't a finite number

        """,
    }
  })
}

test "the warning comes even if no roll was called, and long titles are cut" with scenarios {
  with_tool(() => {
    log = "\u{feff}  Yaw of the die (°)\tPitch of the die (°)\tRoll of the die (°), from rig 2\r\n"
      + "0\t0\t30\r\n0\t0\tnan\r\n"
    expect run_command("{pooled} --header", input: log) == CommandResult {
      exit_code: 1,
      stderr: "die-audit: the report lists malformed lines, starting at line 3\n",
      stdout: """
        Rolls: 1
        Called: 0

        Face  Count
           1      0
           2      0
           3      0
           4      0
           5      0
           6      0

        No rolls were called, so there's nothing to test.
        Warning: 1 of 1 rolls were too tilted. Check the definition, the format and that +z is up.

        Too tilted to call (above 5 degrees): 1
          line 2: 30 degrees from face 1
        Malformed lines: 1
          line 3: field 3 isn't a finite number
        Column titles (line 1): Yaw of the die (°) Pitch of the die (°) Roll of the die (°),...

        """,
    }
  })
}

test "the summary counts the dice that a mistyped name leaves untested" with scenarios {
  with_tool(() => {
    even = interleaved(d6_poses, [("M2", [5, 5, 5, 5, 5, 5])]).join("")
    loaded = interleaved(d6_poses, [("M10", [3, 3, 3, 3, 3, 14])]).join("")
    expect run_command(by_die, input: "{even}m10 0 0 180\n{loaded}Z 0 0 160\n") == CommandResult {
      stdout: """
        Rolls: 61
        Called: 60

        Face  Count
           1      8
           2      8
           3      8
           4      8
           5      8
           6     20

        Chi-square: 12.000
        Degrees of freedom: 5
        p-value: 0.03479

        Die  Rolls  Called  1  2  3  4  5   6  Chi-square  p-value   Verdict
         M2     30      30  5  5  5  5  5   5       0.000        1      pass
        m10      1       1  0  0  0  0  0   1           -        -  untested
        M10     29      29  3  3  3  3  3  14           -        -  untested
          Z      1       0  0  0  0  0  0   0           -        -  untested

        Failed dice (alpha 0.05): 0 of 1 tested, 3 untested
        Too tilted to call (above 5 degrees): 1
          line 61: 20 degrees from face 6 of die Z
        Malformed lines: 0

        """,
    }
  })
}
