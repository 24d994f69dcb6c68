// What --header does with a first row that's a roll, or is damaged.
import server/scenarios { CommandResult, run_command }
import ../samples { Shape }
import ./helpers {
  Report, by_die, no_rolls, one_and_six, pooled, quaternions, refusal, rolls_by_format, with_tool,
}

fn roll_in_place_of_titles(line_number: Int) -> CommandResult {
  refusal(
    "line {line_number}: the log's first row reads as a roll, so leave out --header, "
      + "after making the row a comment if it is titles"
  )
}

test "--header refuses numbered titles, which could be a roll" with scenarios {
  with_tool(() => {
    expect run_command("{pooled} --header", input: "0,1,2\n0,0,90\n") == roll_in_place_of_titles(1)
    expect run_command("{by_die} --header", input: "Die,1,2,3\nA,0,0,90\n")
      == roll_in_place_of_titles(1)
    expect run_command("{by_die} --header", input: "# batch 7\n\nDie,10,20,30\nA,0,0,90\n")
      == roll_in_place_of_titles(3)
  })
}

test "--header refuses a log that starts with a roll, tilted or not" with scenarios {
  with_tool(() => {
    (format, roll) = each(rolls_by_format)
    command = "d6.die - --tilt-limit 5 {format} --header"
    for before in ["", "\u{feff}", "# w x y z\n", "\t\t\n \n"] {
      for after in ["", "\n{roll}\n", "\nw,x,y,z\n", "\r\n\0"] {
        expect run_command(command, input: "{before}{roll}{after}")
          == roll_in_place_of_titles(before.count("\n") + 1)
      }
    }
  })
}

test "numbered titles that aren't a roll are listed, and not refused" with scenarios {
  with_tool(() => {
    expect run_command("{quaternions} --header", input: "0,1,2,3\n1,0,0,0\n0,1,0,0\n")
      == Report {
        ..one_and_six,
        malformed: ["line 1: the quaternion's length isn't within 0.02 of 1"],
      }.outcome()
  })
}

test "--header leaves a malformed first row listed, in a log with no titles" with scenarios {
  with_tool(() => {
    (format, roll) = each(rolls_by_format)
    command = "d6.die - --tilt-limit 5 {format}"
    for first in ["{roll}x", roll[..3], "#N/A,#N/A,#N/A", ",,", "w,x,y,z\r{roll}"] {
      for log in [first, "# w x y z\n{first}\n{roll}\n", "{first}\nw,x,y,z\n"] {
        expect run_command("{command} --header", input: log) == run_command(command, input: log)
      }
    }
  })
}

test "titles with a zero byte are listed" with scenarios {
  with_tool(() => {
    log = "# rig 2\nyaw,pi\0\0\0\0,0,90\n0,0,0\n0,0,180\n"
    expect run_command("{pooled} --header", input: log)
      == Report { ..one_and_six, malformed: ["line 2: has a zero byte"] }.outcome()
  })
}

test "a comment with a zero byte takes the first row's place" with scenarios {
  with_tool(() => {
    log = each("# rig\0\n0,0,0\n0,0,180\n", "# rig\0\nyaw,pitch,roll\n0,0,0\n")
    outcome = run_command("{pooled} --header", input: log)
    expect outcome.stdout.contains("  line 1: has a zero byte\n")
    expect outcome == run_command(pooled, input: log)
  })
}

test "a row of empty cells isn't the first row, and a definition's comment may have zeros"
    with scenarios {
  with_tool(() => {
    scenarios.write_file("d6.die", "# cube\0\0\n{Shape.d6.definition()}")
    log = "\t\t\nAngle 1\tAngle 2\tAngle 3\n0\t0\t90\n"
    expect run_command("{pooled} --header", input: log)
      == Report {
        counts: [0, 0, 1, 0, 0, 0],
        chi_square: "5.000",
        p_value: "0.4159",
        malformed: ["line 1: expected 3 fields, but found 0"],
        titles: (2, "Angle 1 Angle 2 Angle 3"),
      }.outcome()
  })
}

test "a log whose lines end in CR alone is one malformed line, even after titles" with scenarios {
  with_tool(() => {
    expect run_command("{pooled} --header", input: "yaw,pitch,roll\r0,0,0\r0,0,90\r")
      == Report { ..no_rolls, malformed: ["line 1: expected 3 fields, but found 7"] }.outcome()
  })
}

test "a damaged first roll that's taken for titles is shown" with scenarios {
  with_tool(() => {
    row = each("ERR,ERR,ERR", `"0","0","90"`, "1e999 1e999 1e999")
    rolls = "0 0 0\n0 -90 0\n0 0 90\n0 0 -90\n0 90 0\n{"0 0 180\n".repeat(4)}0 0 20\n"
    expect run_command("{pooled} --header", input: "# yaw,pitch,roll\n{row}\n{rolls}")
      == Report {
        counts: [1, 1, 1, 1, 1, 4],
        chi_square: "5.000",
        p_value: "0.4159",
        tilted: ["line 12: 20 degrees from face 1"],
        titles: (2, row),
      }.outcome()
  })
}

table Cell  | logged: Str {
  word      | "yaw"
  error     | "ERR"
  number    | "0"
  quoted    | `"90"`
  too_large | "1e999"
  missing   | "#N/A"
  control   | "\u{1b}"
  zeroed    | "\0"
}

test "with --header, any first row is named by its line number" (first: Cell, rest: List<Cell>)
    with scenarios {
  with_tool(() => {
    row = ([first] + rest).map(cell => cell.logged).join(each(",", "\t"))
    (format, roll) = each(rolls_by_format)
    outcome =
      run_command("d6.die - --tilt-limit 5 {format} --header", input: "# rig\n{row}\n{roll}\n")
    match outcome.exit_code {
      0 => expect outcome.stdout.contains("\nColumn titles (line 2): ")
      1 => expect outcome.stdout.contains("\nMalformed lines: 1\n  line 2: ")
      else => expect outcome == roll_in_place_of_titles(2)
    }
  })
}
