// die-audit DIE LOG --tilt-limit DEGREES (--quaternion ORDER | --euler ORDER)
import cli
import io
import extra/space
import ./dice
import ./geometry { Angle }
import ./log_file
import ./report
import ./rig_log

// Tallies a log of die orientations, and tests it for fairness. If LOG is -, reads standard input.
data Options {
  die: cli.File,
  log: cli.FileOrDash,
  tilt_limit: Angle,  // list a roll whose best face is further than this from vertical
  quaternion: rig_log.QuaternionOrder?,  // each line is a quaternion, with its parts in this order
  euler: space.EulerOrder?,  // each line is three Euler angles, applied in this order
  fixed_axes: Bool,  // the Euler angles turn about the rig's axes, and not the die's
  radians: Bool,  // the Euler angles are in radians, and not degrees
}

Options is cli.Cli {
  die as "DIE",
  log as "LOG",
  tilt_limit as "--tilt-limit DEGREES",
  quaternion as "--quaternion",
  euler as "--euler"
}

// There's no default, since a log that's read in the wrong order still gives plausible counts.
fn Options.log_format(self) -> rig_log.Format {
  match (@quaternion, @euler) {
    (some(order), none) => {
      if @fixed_axes or @radians {
        fail cli.invalid("die-audit", "--fixed-axes and --radians only go with --euler")
      }

      :quaternion(order)
    }
    (none, some(order)) => {
      axes: rig_log.Axes = if @fixed_axes { :fixed } else { :moving }
      :euler(order, axes, if @radians { :radians } else { :degrees })
    }
    else => fail cli.invalid("die-audit", "exactly one of --quaternion and --euler is needed")
  }
}

fn main() -> u8 {
  options = cli.read<Options>("die-audit") catch e { return cli.report(e) }
  format = options.log_format() catch e { return cli.report(e) }
  definition = io.read_text(options.die.path()) catch e { return io.report(2, "die-audit: {e}") }
  die = dice.parse(definition) catch e { return io.report(2, "die-audit: {options.die}: {e}") }
  input = io.reader_or_stdin(options.log.path()) catch e { return io.report(2, "die-audit: {e}") }
  audit = log_file.audit_log(input, format, die, options.tilt_limit) catch e {
    return io.report(2, "die-audit: {e}")
  }

  report.print(audit) catch e {
    return io.report(3, "die-audit: the report is incomplete: {e}")
  }

  first = audit.malformed.first() else return 0
  io.report(1, "die-audit: the report lists malformed lines, starting at line {first.line_number}")
}
