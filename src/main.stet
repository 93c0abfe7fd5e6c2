// coachclear LAYOUT [--step MM] [--whole]
import cli
import io
import system
import ./pieces
import ./reader
import ./report
import ./steps { Step }
import ./survey { Survey }

// Rolls each vehicle along each route of a model railway, and reports what it would strike.
// Exits with 0 if no vehicle is barred from a route, and 1 if one is.
data Options {
  layout: cli.FileOrDash,  // the layout file, or - for standard input
  step: Step = 0.25,       // the distance between tested positions
  whole: Bool,             // give the suggestions in whole millimetres
}

Options is cli.Cli { layout as "LAYOUT", step as "--step MM" }

const barred_code: u8 = 1
const bad_input_code: u8 = 2
const lost_output_code: u8 = 3

fn stop(exit_code: u8, message: Str) -> u8 {
  io.report(exit_code, "coachclear: {system.unquoted_line(message)}")
}

fn main() -> u8 {
  // The gap is one for which an approved vehicle is proved to touch nothing.
  claim before Survey.new(plan, _, _) { 0.0 <= plan.gap <= 1e6 }

  // The survey is at the step and the precision that the command line gave.
  claim before Survey.new(_, step, precision) {
    any cli.read<Options>(_) returned options {
      options.step == step and options.whole == (precision is :whole)
    }
  }

  // The exit code is never 0 if anything is barred, and is only 1 if something is.
  claim every Survey.new(_, _, _) returned survey {
    if survey.bars_anything() { result != 0 } else { result != barred_code }
  }

  // Unless the command line asks for help, it's only 0 after a survey.
  claim if result == 0 { Survey.new returned _ or cli.report called }

  options = cli.read<Options>("coachclear") catch e { return cli.report(e) }
  plan = reader.of_pieces(pieces.read(options.layout.path())) catch e {
    return stop(bad_input_code, "{e}")
  }

  survey = Survey(plan, options.step, if options.whole { :whole } else { :tenths })
  io.write_stdout(report.write(plan, survey, options.step)) catch e {
    return stop(lost_output_code, "the report is incomplete: {e}")
  }

  if survey.bars_anything() { barred_code } else { 0 }
}
