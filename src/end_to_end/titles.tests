// Logs that start with column titles, which --header passes over and shows.
import server/scenarios { CommandResult, run_command }
import ./helpers {
  Report, just_one, no_rolls, one_and_six, one_three_and_six, pooled, quaternions, rolls_by_format,
  with_tool,
}

test "a row of titles is passed over, but has a line number" with scenarios {
  with_tool(() => {
    scenarios.write_file("rolls.log", "yaw,pitch,roll\n0,0,0\n0,-90,0\n30,0,12.5\n0,0,180\n")
    expect run_command("d6.die rolls.log --tilt-limit 5 --euler zyx --header")
      == Report {
        counts: [1, 1, 0, 0, 0, 1],
        chi_square: "3.000",
        p_value: "0.7",
        warning: "1 of 4",
        tilted: ["line 4: 12.5 degrees from face 1"],
        titles: (1, "yaw,pitch,roll"),
      }.outcome()
  })
}

test "a row of titles gets the answer that it would as a comment, and a last line" with scenarios {
  with_tool(() => {
    (format, roll) = each(rolls_by_format)
    command = "d6.die - --tilt-limit 5 {format}"
    for before in ["", "\u{feff}", "# rig 2\n \n", "\t\t\n"] {
      for titles in ["w,x,y,z", "Die\tAngle 1\tAngle 2\tAngle 3", "Orientation"] {
        for after in ["", "\r\n{roll}\r\n", "\n{titles}\n0 0\n{roll}"] {
          commented = run_command(command, input: "{before}# {titles}{after}")
          shown = "Column titles (line {before.count("\n") + 1}): {titles.replace("\t", " ")}\n"
          expect run_command("{command} --header", input: "{before}{titles}{after}")
            == CommandResult { ..commented, stdout: commented.stdout + shown }
        }
      }
    }
  })
}

test "titles may follow a byte order mark, comments and blank lines" with scenarios {
  with_tool(() => {
    titles = `"q0","q1","q2","q3"`
    log = "\u{feff}# rig 2\r\n\r\n{titles}\r\n1,0,0,0\r\n0,1,0,0\r\n0.7071,0.7071,0,0\r\n"
    expect run_command("{quaternions} --header", input: log)
      == Report { ..one_three_and_six, titles: (3, titles) }.outcome()
  })
}

test "titles may have spaces and units, and needn't be ASCII" with scenarios {
  with_tool(() => {
    scenarios.write_file("rolls.log", "Yaw (°)\tPitch (°)\tRoll (°)\n0\t0\t-90\n45\t0\t90\n")
    expect run_command("d6.die rolls.log --tilt-limit 5 --euler zyx --header")
      == Report {
        counts: [0, 0, 1, 1, 0, 0],
        chi_square: "4.000",
        p_value: "0.5494",
        titles: (1, "Yaw (°) Pitch (°) Roll (°)"),
      }.outcome()
  })
}

test "long titles are cut, and the warning comes even if no roll was called" with scenarios {
  with_tool(() => {
    log = "\u{feff}  Yaw of the die (°)\tPitch of the die (°)\tRoll of the die (°), from rig 2\r\n"
      + "0\t0\t30\r\n0\t0\tnan\r\n"
    expect run_command("{pooled} --header", input: log)
      == Report {
        ..no_rolls,
        warning: "1 of 1",
        tilted: ["line 2: 30 degrees from face 1"],
        malformed: ["line 3: field 3 isn't a finite number"],
        titles: (1, "Yaw of the die (°) Pitch of the die (°) Roll of the die (°),..."),
      }.outcome()
  })
}

test "a row of titles creates no die" with scenarios {
  with_tool(() => {
    scenarios.write_file(
      "rolls.log",
      "Die,Yaw (deg),Pitch (deg),Roll (deg)\nA,0,0,0\nB,0,90,0\nA,0,0,160\n",
    )
    expect run_command("d6.die rolls.log --tilt-limit 5 --euler zyx --by-die --header")
      == Report {
        counts: [1, 0, 0, 0, 1, 0],
        chi_square: "4.000",
        p_value: "0.5494",
        warning: "1 of 3",
        batch: """
          Die  Rolls  Called  1  2  3  4  5  6  Chi-square  p-value   Verdict
            A      2       1  1  0  0  0  0  0           -        -  untested
            B      1       1  0  0  0  0  1  0           -        -  untested

          Failed dice (alpha 0.05): 0 of 0 tested, 2 untested
          """,
        tilted: ["line 4: 20 degrees from face 6 of die A"],
        titles: (1, "Die,Yaw (deg),Pitch (deg),Roll (deg)"),
      }.outcome()
  })
}

test "a log with only titles, or no rows, is an empty log" with scenarios {
  with_tool(() => {
    (format, log, expected) = each(
      ("--quaternion wxyz", "w,x,y,z", Report { ..no_rolls, titles: (1, "w,x,y,z") }),
      ("--euler zyx", "# nothing was rolled\n\n", no_rolls),
    )
    scenarios.write_file("rolls.log", log)
    expect run_command("d6.die rolls.log --tilt-limit 5 {format} --header") == expected.outcome()
  })
}

test "a second row of titles is malformed" with scenarios {
  with_tool(() => {
    scenarios.write_file("rolls.log", "w x y z\n1 0 0 0\nw x y z\n0 1 0 0\n")
    expect run_command("d6.die rolls.log --tilt-limit 5 --quaternion wxyz --header")
      == Report {
        ..one_and_six,
        malformed: ["line 3: field 1 isn't a finite number"],
        titles: (1, "w x y z"),
      }.outcome()
  })
}

test "titles are malformed without --header" with scenarios {
  with_tool(() => {
    scenarios.write_file("rolls.log", "yaw,pitch,roll\n0,0,0\n")
    expect run_command("d6.die rolls.log --tilt-limit 5 --euler zyx")
      == Report { ..just_one, malformed: ["line 1: field 1 isn't a finite number"] }.outcome()
  })
}
