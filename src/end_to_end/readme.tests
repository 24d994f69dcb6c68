// The examples in README.md print what it shows.
import server/scenarios { run_command }
import ./helpers { by_die, example_log, pooled, with_tool }

const readme: [u8] = embed "../../README.md"
const example_batch: [u8] = embed "../../examples/batch.log"

test "the example prints what README.md shows" with scenarios {
  with_tool(() => {
    outcome = run_command(pooled, input: example_log)
    expect outcome.exit_code == 0
    indented = outcome.stdout.lines().map(line => if line == "" { "\n" } else { "    {line}\n" })
    expect readme.contains("prints\n\n{indented.join("")}\n")
  })
}

test "the example of a batch prints what README.md shows" with scenarios {
  with_tool(() => {
    outcome = run_command(by_die, input: example_batch)
    expect outcome.exit_code == 0
    (_, some(ending)) = outcome.stdout.cut_text("\n\nDie ") else panic("there's a table of dice")
    indented = "Die {ending}".lines().map(line => if line == "" { "\n" } else { "    {line}\n" })
    expect readme.contains("and then\n\n{indented.join("")}\n")
  })
}
