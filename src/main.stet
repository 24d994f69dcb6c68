// The command line, and the run from it to an exit code.
//
// die-audit DIE LOG --tilt-limit DEGREES
//   (--quaternion ORDER | --euler ORDER [--fixed-axes] [--radians])
//   [--header] [--by-die [--alpha CHANCE]]
import cli
import io
import extra/space
import ./dice
import ./geometry { Angle }
import ./holm { Alpha }
import ./log_file
import ./report
import ./rig_log

const default_alpha: Alpha = 0.05

// Tallies a log of die orientations, and tests it for fairness. If LOG is -, reads standard input.
data Options {
  die: cli.File,
  log: cli.FileOrDash,
  tilt_limit: Angle,  // list a roll whose best face is further than this from vertical
  quaternion: rig_log.QuaternionOrder?,  // each line is a quaternion, with its parts in this order
  euler: space.EulerOrder?,  // each line is three Euler angles, applied in this order
  fixed_axes: Bool,  // the Euler angles turn about the rig's axes, and not the die's
  radians: Bool,  // the Euler angles are in radians, and not degrees
  header: Bool,  // the log's first row is column titles, and mustn't read as a roll
  by_die: Bool,  // each line starts with its die's name, and each die is tested too
  alpha: Alpha?,  // with --by-die, roughly the chance of failing any fair die, 0.05 by default
}

Options is cli.Cli {
  die as "DIE",
  log as "LOG",
  tilt_limit as "--tilt-limit DEGREES",
  quaternion as "--quaternion",
  euler as "--euler",
  alpha as "--alpha CHANCE"
}

// There's no default, since a log that's read in the wrong order still gives plausible counts.
fn Options.log_format(self) -> rig_log.Format {
  // Every option that was given has its effect, and no other does.
  claim if succeeds and result is :quaternion(order) {
    @quaternion == order and @euler is none and not @fixed_axes and not @radians
  }

  claim if succeeds and result is :euler(order, axes, unit) {
    @euler == order
      and @quaternion is none
      and (axes == :fixed) == @fixed_axes
      and (unit == :radians) == @radians
  }

  // A format is only refused if it's missing, or mixes the two kinds.
  claim if fails {
    if @quaternion is none { @euler is none } else { @euler is not none or @fixed_axes or @radians }
  }

  match (@quaternion, @euler) {
    (some(order), none) => {
      if @fixed_axes or @radians {
        fail cli.invalid("die-audit", "--fixed-axes and --radians only go with --euler")
      }

      :quaternion(order)
    }
    (none, some(order)) => {
      axes: rig_log.Axes = if @fixed_axes { :fixed } else { :moving }
      :euler(order, axes, if @radians { :radians } else { :degrees })
    }
    else => fail cli.invalid("die-audit", "exactly one of --quaternion and --euler is needed")
  }
}

fn Options.log_layout(self) -> rig_log.Layout {
  naming: rig_log.Naming = if @by_die { :named } else { :unnamed }
  rig_log.Layout { format: @log_format(), naming, has_header: @header }
}

// The alpha that each die is judged by, if the log has names.
fn Options.batch_alpha(self) -> Alpha {
  claim fails == (@alpha is not none and not @by_die)
  claim if succeeds { result == (@alpha else 0.05) }

  if @alpha is not none and not @by_die {
    fail cli.invalid("die-audit", "--alpha only goes with --by-die")
  }

  @alpha else default_alpha
}

fn main() -> u8 {
  // The die, the log, its layout and the limit are those on the command line.
  claim before dice.parse(definition) {
    any cli.read<Options>(_) returned options {
      any io.read_text(path) returned text {
        identical(path, options.die.path()) and text == definition
      }
    }
  }

  claim before io.reader_or_stdin(path) {
    any cli.read<Options>(_) returned options { identical(path, options.log.path()) }
  }

  claim before log_file.audit_log(input, layout, die, tilt_limit) {
    is_opened = any io.reader_or_stdin(_) returned opened { opened.name == input.name }
    is_parsed = any dice.parse(_) returned parsed { identical(parsed, die) }
    is_opened and is_parsed and any cli.read<Options>(_) returned options {
      options.tilt_limit == tilt_limit
        and (layout.naming == :named) == options.by_die
        and layout.has_header == options.header
        and options.log_format() returns format
        and layout.format == format
    }
  }

  // What's printed is the report of that audit, and only once the whole log has been read.
  claim before report.print(printed, _, _) {
    not report.print called
      and last log_file.audit_log returned log
      and identical(printed, log.audit)
  }

  // The report is of a batch exactly when --by-die was given, and it's passed the given alpha.
  claim before report.print(_, naming, alpha) {
    any cli.read<Options>(_) returned options {
      (naming == :named) == options.by_die
        and options.batch_alpha() returns given
        and given == alpha
    }
  }

  claim never uses Stdout except [report.print, cli.read, cli.report]

  // The exit code says whether the report is whole, and whether it lists malformed lines.
  claim every report.print(audit, _, _) returned _ {
    result == if audit.malformed.is_empty() { 0 } else { 1 }
  }

  claim if report.print failed _ { result == 3 }
  claim if report.print never called { result == 2 or cli.report returned result }

  // There's a report unless something was refused, or couldn't be read.
  claim report.print called
    or cli.read failed _
    or Options.log_format failed _
    or Options.batch_alpha failed _
    or io.read_text failed _
    or dice.parse failed _
    or io.reader_or_stdin failed _
    or log_file.audit_log failed _

  options = cli.read<Options>("die-audit") catch e { return cli.report(e) }
  layout = options.log_layout() catch e { return cli.report(e) }
  alpha = options.batch_alpha() catch e { return cli.report(e) }
  definition = io.read_text(options.die.path()) catch e { return io.report(2, "die-audit: {e}") }
  die = dice.parse(definition) catch e { return io.report(2, "die-audit: {options.die}: {e}") }
  input = io.reader_or_stdin(options.log.path()) catch e { return io.report(2, "die-audit: {e}") }
  log = log_file.audit_log(input, layout, die, options.tilt_limit) catch e {
    return io.report(2, "die-audit: {e}")
  }

  report.print(log.audit, layout.naming, alpha) catch e {
    return io.report(3, "die-audit: the report is incomplete: {e}")
  }

  first = log.audit.malformed.first() else return 0
  io.report(1, "die-audit: the report lists malformed lines, starting at line {first.line_number}")
}
