// Testing each die of a batch, with --by-die.
import server/scenarios { CommandResult, run_command }
import ../samples { Shape }
import ./helpers { Report, by_die, one_three_and_six, with_tool }

// Orientations that show each face in turn, as `--euler zyx` for the d6 and `xyzw` for the d4.
const d6_poses: List<Text> = ["0 0 0", "0 -90 0", "0 0 90", "0 0 -90", "0 90 0", "0 0 180"]

const d4_poses: List<Text> = [
  "-0.6280 0.6280 0.0000 0.4597",
  "0.3251 0.3251 0.0000 0.8881",
  "-0.3251 -0.3251 0.0000 0.8881",
  "0.6280 -0.6280 0.0000 0.4597",
]

// The lines of a log in which the dice take turns, until each has its count of each face.
fn interleaved(poses: [Text], dice: [(Text, List<Int>)]) -> List<Text> {
  var turns = List<(Int, Text)>()
  for (name, counts) in dice {
    rolls = List.filled_by(poses.size, face => List.filled(counts[face], poses[face])).join([])
    for turn, pose in rolls { turns.push((turn, "{name} {pose}\n")) }
  }

  turns.sorted_by(turn => turn.0).map(turn => turn.1)
}

// This report is written out in full, to show where the batch's part goes.
test "a bad die is found in a batch that passes when it's pooled" with scenarios {
  with_tool(() => {
    var lines = interleaved(d6_poses, [
      ("M2", [5, 5, 5, 5, 5, 5]),
      ("M10", [3, 3, 3, 3, 3, 15]),
      ("M1", [6, 4, 7, 3, 5, 5]),
    ])
    lines.insert(4, "M10 30 0 12.5\n")
    expect run_command(by_die, input: "# batch 7\n" + lines.join("")) == CommandResult {
      stdout: """
        Rolls: 91
        Called: 90

        Face  Count
           1     14
           2     12
           3     15
           4     11
           5     13
           6     25

        Chi-square: 8.667
        Degrees of freedom: 5
        p-value: 0.1231

        Die  Rolls  Called  1  2  3  4  5   6  Chi-square    p-value  Verdict
         M2     30      30  5  5  5  5  5   5       0.000          1     pass
        M10     31      30  3  3  3  3  3  15      24.000  0.0002171     fail
         M1     30      30  6  4  7  3  5   5       2.000     0.8491     pass

        Failed dice (alpha 0.05): 1 of 3 tested
          M10: face 6 has 15 of 30 called rolls
        Too tilted to call (above 5 degrees): 1
          line 6: 12.5 degrees from face 1 of die M10
        Malformed lines: 0

        """,
    }
  })
}

test "untested dice don't count toward the bounds" with scenarios {
  with_tool(() => {
    lines = interleaved(d6_poses, [
      ("B", [5, 8, 9, 8, 10, 20]),
      ("A", [0, 12, 12, 12, 12, 18]),
      ("C", [10, 10, 10, 10, 10, 10]),
      ("D", [29, 0, 0, 0, 0, 0]),
    ])
    expect run_command(by_die, input: lines.join("") + "D 0 0 20\nE 0 0 170\n")
      == Report {
        counts: [44, 30, 31, 30, 32, 48],
        chi_square: "8.953",
        p_value: "0.1109",
        batch: """
          Die  Rolls  Called   1   2   3   4   5   6  Chi-square   p-value   Verdict
            B     60      60   5   8   9   8  10  20      13.400   0.01991      fail
            A     66      66   0  12  12  12  12  18      15.818  0.007383      fail
            C     60      60  10  10  10  10  10  10       0.000         1      pass
            D     30      29  29   0   0   0   0   0           -         -  untested
            E      1       0   0   0   0   0   0   0           -         -  untested

          Failed dice (alpha 0.05): 2 of 3 tested, 2 untested
            B: face 6 has 20 of 60 called rolls
            A: face 1 has 0 of 66 called rolls
          """,
        tilted: [
          "line 216: 20 degrees from face 1 of die D",
          "line 217: 10 degrees from face 6 of die E",
        ],
      }.outcome()
  })
}

test "no die fails after one has passed, even if it's within its own bound" with scenarios {
  with_tool(() => {
    lines = interleaved(d6_poses, [("A", [5, 8, 9, 8, 10, 20]), ("B", [20, 10, 8, 9, 8, 5])])
    log = lines.join("").replace(" ", ",")
    expect run_command("{by_die} --alpha 0.030", input: log)
      == Report {
        counts: [25, 18, 17, 17, 18, 25],
        chi_square: "3.800",
        p_value: "0.5786",
        batch: """
          Die  Rolls  Called   1   2  3  4   5   6  Chi-square  p-value  Verdict
            A     60      60   5   8  9  8  10  20      13.400  0.01991     pass
            B     60      60  20  10  8  9   8   5      13.400  0.01991     pass

          Failed dice (alpha 0.03): 0 of 2 tested
          """,
      }.outcome()
  })
}

test "the summary counts the dice that a mistyped name leaves untested" with scenarios {
  with_tool(() => {
    even = interleaved(d6_poses, [("M2", [5, 5, 5, 5, 5, 5])]).join("")
    loaded = interleaved(d6_poses, [("M10", [3, 3, 3, 3, 3, 14])]).join("")
    expect run_command(by_die, input: "{even}m10 0 0 180\n{loaded}Z 0 0 160\n")
      == Report {
        counts: [8, 8, 8, 8, 8, 20],
        chi_square: "12.000",
        p_value: "0.03479",
        batch: """
          Die  Rolls  Called  1  2  3  4  5   6  Chi-square  p-value   Verdict
           M2     30      30  5  5  5  5  5   5       0.000        1      pass
          m10      1       1  0  0  0  0  0   1           -        -  untested
          M10     29      29  3  3  3  3  3  14           -        -  untested
            Z      1       0  0  0  0  0  0   0           -        -  untested

          Failed dice (alpha 0.05): 0 of 1 tested, 3 untested
          """,
        tilted: ["line 61: 20 degrees from face 6 of die Z"],
      }.outcome()
  })
}

test "a batch may be logged as quaternions, with names that look like numbers" with scenarios {
  with_tool(() => {
    scenarios.write_file("d4.die", Shape.d4.definition())
    lines = interleaved(d4_poses, [
      ("7", [5, 0, 10, 5]),
      ("07", [5, 10, 0, 5]),
      ("mould-3_b", [5, 5, 5, 5]),
    ])
    log = lines.join("").replace(" ", "\t").replace("\n", "\r\n")
    command = "d4.die - --tilt-limit 2 --quaternion xyzw --by-die --alpha 0.1"
    expect run_command(command, input: log)
      == Report {
        faces: [1, 2, 3, 4],
        counts: [15, 15, 15, 15],
        chi_square: "0.000",
        p_value: "1",
        batch: """
                Die  Rolls  Called  1   2   3  4  Chi-square  p-value  Verdict
                  7     20      20  5   0  10  5      10.000  0.01857     fail
                 07     20      20  5  10   0  5      10.000  0.01857     fail
          mould-3_b     20      20  5   5   5  5       0.000        1     pass

          Failed dice (alpha 0.1): 2 of 3 tested
            7: face 2 has 0 of 20 called rolls
            07: face 2 has 10 of 20 called rolls
          """,
        limit: "2",
      }.outcome()
  })
}

test "faces with the same number each have a column" with scenarios {
  with_tool(() => {
    scenarios.write_file(
      "odd.die",
      "face 10 0 0 1\nface -1 0 0 -1\nface 10 0 1 0\nface 00 0 -1 0\nread down\n",
    )
    log = "A 0 0 0\n".repeat(5) + "A 0 0 180\n".repeat(5) + "A 0 0 -90\n".repeat(10) + "B 0 0 60\n"
    expect run_command("odd.die - --tilt-limit 5 --euler zyx --by-die", input: log)
      == Report {
        faces: [10, -1, 10, 0],
        counts: [5, 5, 10, 0],
        chi_square: "10.000",
        p_value: "0.01857",
        batch: """
          Die  Rolls  Called  10  -1  10  0  Chi-square  p-value   Verdict
            A     20      20   5   5  10  0      10.000  0.01857      fail
            B      1       0   0   0   0  0           -        -  untested

          Failed dice (alpha 0.05): 1 of 1 tested, 1 untested
            A: face 10 has 10 of 20 called rolls
          """,
        tilted: ["line 21: 30 degrees from face 0 of die B"],
      }.outcome()
  })
}

test "a die that's stuck on one face has a p-value that's too small to print" with scenarios {
  with_tool(() => {
    expect run_command(by_die, input: "S 0 0 180\n".repeat(300))
      == Report {
        counts: [0, 0, 0, 0, 0, 300],
        chi_square: "1500.000",
        p_value: "below 1e-300",
        batch: """
          Die  Rolls  Called  1  2  3  4  5    6  Chi-square       p-value  Verdict
            S    300     300  0  0  0  0  0  300    1500.000  below 1e-300     fail

          Failed dice (alpha 0.05): 1 of 1 tested
            S: face 6 has 300 of 300 called rolls
          """,
      }.outcome()
  })
}

test "a malformed line belongs to no die" with scenarios {
  with_tool(() => {
    log = "die,yaw,pitch,roll\na, 0, 0, 0\nA 0 0 180\n0 0 0\n,0,0,0\n#12 0 0 0\nA.1 0 0 nan\n"
      + "B 0 0 nan\n\t\t\t\n# 12 0 0 0\n"
      + "{"x".repeat(32)} 0 0 90\n{"x".repeat(33)} 0 0 90\nleft one,0,0,0\n"
    expect run_command(by_die, input: log)
      == Report {
        ..one_three_and_six,
        batch: """
                                       Die  Rolls  Called  1  2  3  4  5  6  Chi-square  p-value   Verdict
                                         a      1       1  1  0  0  0  0  0           -        -  untested
                                         A      1       1  0  0  0  0  0  1           -        -  untested
          xxxxxxxxxxxxxxxxxxxxxxxxxxxxxxxx      1       1  0  0  1  0  0  0           -        -  untested

          Failed dice (alpha 0.05): 0 of 0 tested, 3 untested
          """,
        malformed: [
          "line 1: field 2 isn't a finite number",
          "line 4: expected 4 fields, but found 3",
          "line 5: field 1 isn't a die's name",
          "line 6: field 1 isn't a die's name",
          "line 7: field 1 isn't a die's name",
          "line 8: field 4 isn't a finite number",
          "line 9: expected 4 fields, but found 0",
          "line 12: field 1 isn't a die's name",
          "line 13: field 1 isn't a die's name",
        ],
      }.outcome()
  })
}

test "a batch may have no rolls" with scenarios {
  with_tool(() => {
    scenarios.write_file("d4.die", Shape.d4.definition())
    command = "d4.die - --tilt-limit 5 --quaternion wxyz --by-die"
    expect run_command(command, input: "A 2 0 0 0\n1 0 0 0\n")
      == Report {
        faces: [1, 2, 3, 4],
        counts: [0, 0, 0, 0],
        batch: """
          Die  Rolls  Called  1  2  3  4  Chi-square  p-value  Verdict

          Failed dice (alpha 0.05): 0 of 0 tested
          """,
        malformed: [
          "line 1: the quaternion's length isn't within 0.02 of 1",
          "line 2: expected 5 fields, but found 4",
        ],
      }.outcome()
  })
}
