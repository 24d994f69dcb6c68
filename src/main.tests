// These tests run the real main on a simulated machine.
import server/scenarios { CommandResult, run_command }
import ./end_to_end/helpers { by_die, example_log, pooled, refusal, tilt_warning, with_tool }
import ./samples { Shape }

const readme: [u8] = embed "../README.md"
const example_batch: [u8] = embed "../examples/batch.log"

test "the example prints what README.md shows" with scenarios {
  with_tool(() => {
    outcome = run_command("d6.die - --tilt-limit 5 --euler zyx", input: example_log)
    expect outcome.exit_code == 0
    indented = outcome.stdout.lines().map(line => if line == "" { "\n" } else { "    {line}\n" })
    expect readme.contains("prints\n\n{indented.join("")}\n")
  })
}

test "the options decide what a line means" with scenarios {
  with_tool(() => {
    for (options, line, face) in [
      ("--quaternion wxyz", "1 0 0 0", 1),
      ("--quaternion xyzw", "1 0 0 0", 6),
      ("--euler xyz", "90 90 0", 3),
      ("--euler xyz --fixed-axes", "90 90 0", 5),
      ("--euler yxz", "90 90 0", 5),
      ("--euler xyz --radians", "-1.57 0 0", 4),
      ("--euler xyz --fixed-axes --radians", "1.57 1.57 0", 5),
    ] {
      outcome = run_command("d6.die - --tilt-limit 1 {options}", input: line)
      expect outcome.exit_code == 0 and outcome.stderr == ""
      expect outcome.stdout.contains("\n   {face}      1\n")
    }
  })
}

test "a wrong command line is refused" with scenarios {
  with_tool(() => {
    expect run_command("d6.die - --euler zyx") == refusal("--tilt-limit is needed (see --help)")
    for limit in ["-1", "180.1"] {
      expect run_command("d6.die - --tilt-limit {limit} --euler zyx")
        == refusal("--tilt-limit must be 0 to 180 (see --help)")
    }

    expect run_command("d6.die - --tilt-limit 5.0000000001 --euler zyx")
      == refusal("--tilt-limit has to be a number with at most 9 decimal places (see --help)")

    for formats in ["", "--euler zyx --quaternion wxyz"] {
      expect run_command("d6.die - --tilt-limit 5 {formats}")
        == refusal("exactly one of --quaternion and --euler is needed (see --help)")
    }

    for flag in ["--radians", "--fixed-axes"] {
      expect run_command("d6.die - --tilt-limit 5 --quaternion wxyz {flag}")
        == refusal("--fixed-axes and --radians only go with --euler (see --help)")
    }
  })
}

test "a missing file or a wrong definition gives no report" with scenarios {
  with_tool(() => {
    scenarios.write_file("bad.die", "read up\nface 1 0 0 0\n")
    expect run_command("bad.die - --tilt-limit 5 --euler zyx")
      == refusal("bad.die: line 2: a face's direction can't be 0 0 0")
    for files in ["gone -", "d6.die gone"] {
      expect run_command("{files} --tilt-limit 5 --euler zyx")
        == refusal(`"gone": no such file or folder`)
    }
  })
}

test "a log that opens but can't be read gives no report" with scenarios {
  with_tool(() => {
    scenarios.write_file("logs/monday", "0 0 0\n")
    expect run_command("d6.die logs --tilt-limit 5 --euler zyx") == refusal(`"logs": it's a folder`)
  })
}

test "the example of a batch prints what README.md shows" with scenarios {
  with_tool(() => {
    outcome = run_command(by_die, input: example_batch)
    expect outcome.exit_code == 0
    (_, some(ending)) = outcome.stdout.cut_text("\n\nDie ") else panic("there's a table of dice")
    indented = "Die {ending}".lines().map(line => if line == "" { "\n" } else { "    {line}\n" })
    expect readme.contains("and then\n\n{indented.join("")}\n")
  })
}

test "a wrong alpha is refused" with scenarios {
  with_tool(() => {
    for alpha in ["0.01", "0.05"] {
      expect run_command("d6.die - --tilt-limit 5 --euler zyx --alpha {alpha}", input: "A 0 0 0\n")
        == refusal("--alpha only goes with --by-die (see --help)")
    }

    for alpha in ["1", "0", "-0.05", "5"] {
      expect run_command("{by_die} --alpha {alpha}", input: "A 0 0 0\n")
        == refusal("--alpha: must be above 0 and below 1 (see --help)")
    }

    for alpha in ["0.0500000001", "5%", "nan"] {
      expect run_command("{by_die} --alpha {alpha}")
        == refusal("--alpha has to be a number with at most 9 decimal places (see --help)")
    }

    for alpha in ["0.000000001", "0.999999999"] {
      expect run_command("{by_die} --alpha {alpha}").stdout.contains("(alpha {alpha})")
    }
  })
}

test "a row of titles is passed over, but has a line number" with scenarios {
  with_tool(() => {
    scenarios.write_file("rolls.log", "yaw,pitch,roll\n0,0,0\n0,-90,0\n30,0,12.5\n0,0,180\n")
    expect run_command("d6.die rolls.log --tilt-limit 5 --euler zyx --header") == CommandResult {
      stdout: """
        Rolls: 4
        Called: 3

        Face  Count
           1      1
           2      1
           3      0
           4      0
           5      0
           6      1

        Chi-square: 3.000
        Degrees of freedom: 5
        p-value: 0.7
        With fewer than 30 called rolls, this p-value is only rough.
        Warning: 1 of 4 rolls were too tilted. Check the definition, the format and that +z is up.

        Too tilted to call (above 5 degrees): 1
          line 4: 12.5 degrees from face 1
        Malformed lines: 0
        Column titles (line 1): yaw,pitch,roll

        """,
    }
  })
}

test "titles may follow a byte order mark, comments and blank lines" with scenarios {
  with_tool(() => {
    log = "\u{feff}# rig 2\r\n\r\n\"q0\",\"q1\",\"q2\",\"q3\"\r\n1,0,0,0\r\n0,1,0,0\r\n0.7071,0.7071,0,0\r\n"
    expect run_command("d6.die - --tilt-limit 5 --quaternion wxyz --header", input: log)
      == CommandResult {
        stdout: """
          Rolls: 3
          Called: 3

          Face  Count
             1      1
             2      0
             3      1
             4      0
             5      0
             6      1

          Chi-square: 3.000
          Degrees of freedom: 5
          p-value: 0.7
          With fewer than 30 called rolls, this p-value is only rough.

          Too tilted to call (above 5 degrees): 0
          Malformed lines: 0
          Column titles (line 3): "q0","q1","q2","q3"

          """,
      }
  })
}

test "a row of titles creates no die" with scenarios {
  with_tool(() => {
    scenarios.write_file(
      "rolls.log",
      "Die,Yaw (deg),Pitch (deg),Roll (deg)\nA,0,0,0\nB,0,90,0\nA,0,0,160\n",
    )
    expect run_command("d6.die rolls.log --tilt-limit 5 --euler zyx --by-die --header")
      == CommandResult {
        stdout: """
          Rolls: 3
          Called: 2

          Face  Count
             1      1
             2      0
             3      0
             4      0
             5      1
             6      0

          Chi-square: 4.000
          Degrees of freedom: 5
          p-value: 0.5494
          With fewer than 30 called rolls, this p-value is only rough.
          Warning: 1 of 3 rolls were too tilted. Check the definition, the format and that +z is up.

          Die  Rolls  Called  1  2  3  4  5  6  Chi-square  p-value   Verdict
            A      2       1  1  0  0  0  0  0           -        -  untested
            B      1       1  0  0  0  0  1  0           -        -  untested

          Failed dice (alpha 0.05): 0 of 0 tested, 2 untested
          Too tilted to call (above 5 degrees): 1
            line 4: 20 degrees from face 6 of die A
          Malformed lines: 0
          Column titles (line 1): Die,Yaw (deg),Pitch (deg),Roll (deg)

          """,
      }
  })
}

test "titles may have spaces and units, and needn't be ASCII" with scenarios {
  with_tool(() => {
    scenarios.write_file("rolls.log", "Yaw (°)\tPitch (°)\tRoll (°)\n0\t0\t-90\n45\t0\t90\n")
    expect run_command("d6.die rolls.log --tilt-limit 5 --euler zyx --header") == CommandResult {
      stdout: """
        Rolls: 2
        Called: 2

        Face  Count
           1      0
           2      0
           3      1
           4      1
           5      0
           6      0

        Chi-square: 4.000
        Degrees of freedom: 5
        p-value: 0.5494
        With fewer than 30 called rolls, this p-value is only rough.

        Too tilted to call (above 5 degrees): 0
        Malformed lines: 0
        Column titles (line 1): Yaw (°) Pitch (°) Roll (°)

        """,
    }
  })
}

test "a second row of titles is malformed" with scenarios {
  with_tool(() => {
    scenarios.write_file("rolls.log", "w x y z\n1 0 0 0\nw x y z\n0 1 0 0\n")
    expect run_command("d6.die rolls.log --tilt-limit 5 --quaternion wxyz --header")
      == CommandResult {
        exit_code: 1,
        stderr: "die-audit: the report lists malformed lines, starting at line 3\n",
        stdout: """
          Rolls: 2
          Called: 2

          Face  Count
             1      1
             2      0
             3      0
             4      0
             5      0
             6      1

          Chi-square: 4.000
          Degrees of freedom: 5
          p-value: 0.5494
          With fewer than 30 called rolls, this p-value is only rough.

          Too tilted to call (above 5 degrees): 0
          Malformed lines: 1
            line 3: field 1 isn't a finite number
          Column titles (line 1): w x y z

          """,
      }
  })
}

test "a log with only titles, or no rows, is an empty log" with scenarios {
  with_tool(() => {
    (format, log, ending) = each(
      ("--quaternion wxyz", "w,x,y,z", "Column titles (line 1): w,x,y,z\n"),
      ("--euler zyx", "# nothing was rolled\n\n", ""),
    )
    scenarios.write_file("rolls.log", log)
    expect run_command("d6.die rolls.log --tilt-limit 5 {format} --header") == CommandResult {
      stdout: """
        Rolls: 0
        Called: 0

        Face  Count
           1      0
           2      0
           3      0
           4      0
           5      0
           6      0

        No rolls were called, so there's nothing to test.

        Too tilted to call (above 5 degrees): 0
        Malformed lines: 0
        {ending}
        """,
    }
  })
}

test "titles are malformed without --header" with scenarios {
  with_tool(() => {
    scenarios.write_file("rolls.log", "yaw,pitch,roll\n0,0,0\n")
    expect run_command("d6.die rolls.log --tilt-limit 5 --euler zyx") == CommandResult {
      exit_code: 1,
      stderr: "die-audit: the report lists malformed lines, starting at line 1\n",
      stdout: """
        Rolls: 1
        Called: 1

        Face  Count
           1      1
           2      0
           3      0
           4      0
           5      0
           6      0

        Chi-square: 5.000
        Degrees of freedom: 5
        p-value: 0.4159
        With fewer than 30 called rolls, this p-value is only rough.

        Too tilted to call (above 5 degrees): 0
        Malformed lines: 1
          line 1: field 1 isn't a finite number

        """,
    }
  })
}

// Each format, with a roll in it.
const rolls_by_format: List<(Text, Text)> = [
  ("--quaternion wxyz", "1,0,0,0"),
  ("--quaternion xyzw --by-die", "A 1 0 0 0"),
  ("--euler zyx", "0 0 20"),
  ("--euler xyz --fixed-axes --radians --by-die", "7\t0\t0\t0"),
]

test "a row of titles gets the answer that it would as a comment, and a last line" with scenarios {
  with_tool(() => {
    (format, roll) = each(rolls_by_format)
    command = "d6.die - --tilt-limit 5 {format}"
    for before in ["", "\u{feff}", "# rig 2\n \n", "\t\t\n"] {
      for titles in ["w,x,y,z", "Die\tAngle 1\tAngle 2\tAngle 3", "Orientation"] {
        for after in ["", "\r\n{roll}\r\n", "\n{titles}\n0 0\n{roll}"] {
          commented = run_command(command, input: "{before}# {titles}{after}")
          shown = "Column titles (line {before.count("\n") + 1}): {titles.replace("\t", " ")}\n"
          expect run_command("{command} --header", input: "{before}{titles}{after}")
            == CommandResult { ..commented, stdout: commented.stdout + shown }
        }
      }
    }
  })
}

test "--header leaves a malformed first row listed, in a log with no titles" with scenarios {
  with_tool(() => {
    (format, roll) = each(rolls_by_format)
    command = "d6.die - --tilt-limit 5 {format}"
    for first in ["{roll}x", roll[..3], "#N/A,#N/A,#N/A", ",,", "w,x,y,z\r{roll}"] {
      for log in [first, "# w x y z\n{first}\n{roll}\n", "{first}\nw,x,y,z\n"] {
        expect run_command("{command} --header", input: log) == run_command(command, input: log)
      }
    }
  })
}

test "--header is in the help, and doesn't apply to the definition" with scenarios {
  with_tool(() => {
    expect run_command("--help").stdout.contains("--header ")

    scenarios.write_file("titled.die", "kind number x y z\n{Shape.d6.definition()}")
    command = "titled.die - --tilt-limit 5 --euler zyx"
    expect run_command(command).exit_code == 2
    expect run_command("{command} --header") == run_command(command)
  })
}

// The report of a 1 and a 6, as far as its list of malformed lines.
const one_and_six = """
  Rolls: 2
  Called: 2

  Face  Count
     1      1
     2      0
     3      0
     4      0
     5      0
     6      1

  Chi-square: 4.000
  Degrees of freedom: 5
  p-value: 0.5494
  With fewer than 30 called rolls, this p-value is only rough.

  Too tilted to call (above 5 degrees): 0

  """

test "titles with a zero byte are listed" with scenarios {
  with_tool(() => {
    log = "# rig 2\nyaw,pi\0\0\0\0,0,90\n0,0,0\n0,0,180\n"
    expect run_command("{pooled} --header", input: log) == CommandResult {
      exit_code: 1,
      stderr: "die-audit: the report lists malformed lines, starting at line 2\n",
      stdout: one_and_six + "Malformed lines: 1\n  line 2: has a zero byte\n",
    }
  })
}

test "a comment with a zero byte takes the first row's place" with scenarios {
  with_tool(() => {
    log = each("# rig\0\n0,0,0\n0,0,180\n", "# rig\0\nyaw,pitch,roll\n0,0,0\n")
    outcome = run_command("{pooled} --header", input: log)
    expect outcome.stdout.contains("  line 1: has a zero byte\n")
    expect outcome == run_command(pooled, input: log)
  })
}

fn roll_in_place_of_titles(line_number: Int) -> CommandResult {
  refusal(
    "line {line_number}: the log's first row reads as a roll, so leave out --header, "
      + "after making the row a comment if it is titles"
  )
}

test "--header refuses numbered titles, which could be a roll" with scenarios {
  with_tool(() => {
    expect run_command("{pooled} --header", input: "0,1,2\n0,0,90\n") == roll_in_place_of_titles(1)
    expect run_command("{by_die} --header", input: "Die,1,2,3\nA,0,0,90\n")
      == roll_in_place_of_titles(1)
    expect run_command("{by_die} --header", input: "# batch 7\n\nDie,10,20,30\nA,0,0,90\n")
      == roll_in_place_of_titles(3)
  })
}

test "--header refuses a log that starts with a roll, tilted or not" with scenarios {
  with_tool(() => {
    (format, roll) = each(rolls_by_format)
    command = "d6.die - --tilt-limit 5 {format} --header"
    for before in ["", "\u{feff}", "# w x y z\n", "\t\t\n \n"] {
      for after in ["", "\n{roll}\n", "\nw,x,y,z\n", "\r\n\0"] {
        expect run_command(command, input: "{before}{roll}{after}")
          == roll_in_place_of_titles(before.count("\n") + 1)
      }
    }
  })
}

test "numbered titles that aren't a roll are listed, and not refused" with scenarios {
  with_tool(() => {
    command = "d6.die - --tilt-limit 5 --quaternion wxyz --header"
    expect run_command(command, input: "0,1,2,3\n1,0,0,0\n0,1,0,0\n") == CommandResult {
      exit_code: 1,
      stderr: "die-audit: the report lists malformed lines, starting at line 1\n",
      stdout: one_and_six
        + "Malformed lines: 1\n  line 1: the quaternion's length isn't within 0.02 of 1\n",
    }
  })
}

test "a damaged first roll that's taken for titles is shown" with scenarios {
  with_tool(() => {
    row = each("ERR,ERR,ERR", `"0","0","90"`, "1e999 1e999 1e999")
    rolls = "0 0 0\n0 -90 0\n0 0 90\n0 0 -90\n0 90 0\n{"0 0 180\n".repeat(4)}0 0 20\n"
    expect run_command("{pooled} --header", input: "# yaw,pitch,roll\n{row}\n{rolls}")
      == CommandResult {
        stdout: """
          Rolls: 10
          Called: 9

          Face  Count
             1      1
             2      1
             3      1
             4      1
             5      1
             6      4

          Chi-square: 5.000
          Degrees of freedom: 5
          p-value: 0.4159
          With fewer than 30 called rolls, this p-value is only rough.

          Too tilted to call (above 5 degrees): 1
            line 12: 20 degrees from face 1
          Malformed lines: 0
          Column titles (line 2): {row}

          """,
      }
  })
}

table Cell  | logged: Str {
  word      | "yaw"
  error     | "ERR"
  number    | "0"
  quoted    | `"90"`
  too_large | "1e999"
  missing   | "#N/A"
  control   | "\u{1b}"
  zeroed    | "\0"
}

test "with --header, any first row is named by its line number" (first: Cell, rest: List<Cell>)
    with scenarios {
  with_tool(() => {
    row = ([first] + rest).map(cell => cell.logged).join(each(",", "\t"))
    (format, roll) = each(rolls_by_format)
    outcome =
      run_command("d6.die - --tilt-limit 5 {format} --header", input: "# rig\n{row}\n{roll}\n")
    match outcome.exit_code {
      0 => expect outcome.stdout.contains("\nColumn titles (line 2): ")
      1 => expect outcome.stdout.contains("\nMalformed lines: 1\n  line 2: ")
      else => expect outcome == roll_in_place_of_titles(2)
    }
  })
}

test "the warning comes even if no roll was called, and long titles are cut" with scenarios {
  with_tool(() => {
    log = "\u{feff}  Yaw of the die (°)\tPitch of the die (°)\tRoll of the die (°), from rig 2\r\n"
      + "0\t0\t30\r\n0\t0\tnan\r\n"
    expect run_command("{pooled} --header", input: log) == CommandResult {
      exit_code: 1,
      stderr: "die-audit: the report lists malformed lines, starting at line 3\n",
      stdout: """
        Rolls: 1
        Called: 0

        Face  Count
           1      0
           2      0
           3      0
           4      0
           5      0
           6      0

        No rolls were called, so there's nothing to test.
        Warning: 1 of 1 rolls were too tilted. Check the definition, the format and that +z is up.

        Too tilted to call (above 5 degrees): 1
          line 2: 30 degrees from face 1
        Malformed lines: 1
          line 3: field 3 isn't a finite number
        Column titles (line 1): Yaw of the die (°) Pitch of the die (°) Roll of the die (°),...

        """,
    }
  })
}
