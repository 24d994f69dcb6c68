// Which definitions are accepted, and how their faces are reported.
import server/scenarios { run_command }
import ../samples { Shape }
import ./helpers { Report, example_log, one_and_three, refusal, with_tool }

const unbalanced =
  "the faces' directions don't balance, so a face may be missing or point the wrong way"

test "rows follow the definition, whatever the faces' numbers" with scenarios {
  with_tool(() => {
    scenarios.write_file(
      "odd.die",
      "face 10 0 0 1\nface -1 0 0 -1\nface 10 0 1 0\nface 0 0 -1 0\nread down\n",
    )
    log = "0 0 0\n0 0 0\n0 0 180\n0 0 0\n0 0 60\n0 0 -90\n0 0 -90\n0 0 -5.0004\n"
    expect run_command("odd.die - --tilt-limit 5 --euler zyx", input: log)
      == Report {
        faces: [10, -1, 10, 0],
        counts: [1, 3, 2, 0],
        chi_square: "3.333",
        p_value: "0.343",
        warning: "2 of 8",
        tilted: ["line 5: 30 degrees from face 0", "line 8: 5.0004 degrees from face -1"],
      }.outcome()
  })
}

test "a face that points the same way as another is refused by its line number" with scenarios {
  with_tool(() => {
    scenarios.write_file("seven.die", "{Shape.d6.definition()}face 7 0 0 2\n")
    expect run_command("seven.die - --tilt-limit 5 --euler zyx", input: "0 0 0\n")
      == refusal("seven.die: line 9: an earlier face points the same way")
  })
}

test "a die with a face left out gives no report" with scenarios {
  with_tool(() => {
    scenarios.write_file("five.die", Shape.d6.definition().replace("face 6   0  0 -1\n", ""))
    for log in [example_log.utf8_lossy(), "0 0 0\n0 0 180\n"] {
      expect run_command("five.die - --tilt-limit 5 --euler zyx", input: log)
        == refusal("five.die: {unbalanced}")
    }

    scenarios.write_file("nineteen.die", Shape.d20.definition().cut_text("face 20").0)
    expect run_command("nineteen.die - --tilt-limit 5 --quaternion wxyz", input: "1 0 0 0\n")
      == refusal("nineteen.die: {unbalanced}")
  })
}

// The directions add up to a length of 0.483 in the first die, and 0.520 in the second.
test "a die may be a little off balance, whatever its directions' lengths" with scenarios {
  with_tool(() => {
    five =
      "read up\nface 1 0 0 10\nface 2 1 0 0\nface 3 0 1 0\n\t\t\nface 4 0 -1 0\nface 5 -1 0 0\n"
    log = "0 0 0\n0 0 90\n"
    scenarios.write_file("near.die", five + "face 6 0.53 0 -1\n")
    expect run_command("near.die - --tilt-limit 5 --euler zyx", input: log)
      == one_and_three.outcome()

    scenarios.write_file("far.die", five + "face 6 0.58 0 -1\n")
    expect run_command("far.die - --tilt-limit 5 --euler zyx", input: log)
      == refusal("far.die: {unbalanced}")
  })
}
