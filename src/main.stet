// The command. Only this module reads or prints anything.
import cli
import io
import system
import ./analysis { Settings }
import ./cutoffs { Consistency, Cutoffs, MinTowns }
import ./mistake { Invalid }
import ./reader
import ./report { MaxNames }

type Millions = Int where 0 <= it <= Int.max_value() / 1_000_000

// Finds the short combinations of conditions that accompany a program's success.
data Options {
  file: cli.FileOrDash,  // a CSV table: the town, its yes-or-no conditions, and then the outcome
  allow_unobserved: Bool,  // let combinations assume success in patterns that no town has
  consistency: Consistency?,  // a failure worked in under P% of its towns, 100 by default
  min_towns: MinTowns?,  // any other pattern with under N towns is too rare to class
  truth_table: Bool,  // also list each observed pattern, with its class and its towns
  list_merged: Bool,  // also list every merged pattern
  max_names: MaxNames?,  // name up to N towns in each list of supporters and truth table line
  effort: Millions = 200,  // search for the smallest set for up to N million steps
}

Options is cli.Cli { file as "FILE", consistency as "--consistency P" }

fn report_error(exit_code: u8, message: Str) -> u8 {
  io.report(exit_code, "conditions: {system.unquoted_line(message)}")
}

fn read_input(file: Path?) -> List<u8> {
  if file is some(path) { io.read(path) } else { io.stdin().read_all() }
}

fn main() -> u8 {
  options = cli.read<Options>("conditions") catch e { return cli.report(e) }
  study = reader.parse(read_input(options.file.path())) catch e {
    return match e {
      io.Error(reason) => report_error(2, "{reason}")
      Invalid(invalid) => report_error(1, "line {invalid.line}: {invalid.mistake.message()}")
    }
  }

  settings = Settings {
    allow_unobserved: options.allow_unobserved,
    list_merged: options.list_merged,
    search_steps: options.effort * 1_000_000,
    cutoffs: Cutoffs.of(options.consistency, options.min_towns),
  }

  findings = analysis.analyze(study, settings)
  io.with_stdout(printer => {
    report.write(study, findings, options.truth_table, options.max_names, printer)
  }) catch e {
    return report_error(3, "the output is incomplete: {e.text()}")
  }

  0
}
