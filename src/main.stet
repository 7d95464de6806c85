// The command line, the input and the output. No other module uses a port.
import cli
import io
import system
import ./bees
import ./compare
import ./findings { Findings }
import ./flights
import ./origin { Origin, measured_from }
import ./report
import ./significance { Alpha }

// Tests whether bees fly in a preferred direction. FILE is a CSV with a row for each flight, and
// the columns bee, treatment, pattern and exit. Angles are in degrees. With no FILE, or with -,
// it reads standard input.
data Options {
  file: cli.FileOrDash?,
  from: Origin = :pattern,                // what headings are measured from
  alpha: Alpha = 0.05,                    // the significance level
  shuffles: compare.ShuffleCount = 9999,  // how many shuffles compare each pair of treatments
  seed: Int = 1,                          // the seed for those shuffles
  shifts: Bool = false,                   // show how far the mean heading shifts in each pair
}

Options is cli.Cli { file as "FILE", from as "--from", alpha as "--alpha LEVEL" }

fn read_input(file: cli.FileOrDash?) -> List<u8> { io.reader_or_stdin(file?.path()).read_all() }

fn analyze(input: [u8], options: Options) -> Text {
  // The report is about all of the input's flights, and uses the origin and level that were asked
  // for.
  claim before report.write(found, _, alpha, _, origin) {
    alpha == options.alpha and origin == options.from and any flights.parse(parsed) returned all {
      parsed == input and any bees.into_treatments(_) returned treatments {
        bees.is_grouping_of(treatments, measured_from(origin, all))
          and found.size == treatments.size
          and every i, treatment in treatments {
            identical(found[i], Findings(treatment, alpha, origin))
          }
      }
    }
  }

  // The shifts are only added at its end, and are read from the same findings.
  claim if succeeds {
    last report.write(reported, _, _, _, _) returned written
      and result == written + if options.shifts { report.shift_lines(reported) } else { "" }
  }

  treatments = bees.into_treatments(measured_from(options.from, flights.parse(input)))
  found = treatments.map(treatment => Findings(treatment, options.alpha, options.from))
  shuffling = compare.Shuffling { count: options.shuffles, seed: options.seed }
  comparisons = compare.all_pairs(treatments, shuffling)
  text = report.write(found, comparisons, options.alpha, shuffling, options.from)
  if options.shifts { text + report.shift_lines(found) } else { text }
}

// Prints the message on standard error, with any control characters escaped, and returns the code.
fn report_error(exit_code: u8, message: Str) -> u8 {
  io.report(exit_code, "headings: {system.unquoted_line(message)}")
}

fn main() -> u8 {
  options = cli.read<Options>("headings") catch e { return cli.report(e) }
  input = read_input(options.file) catch e { return report_error(2, "{e}") }
  output = analyze(input, options) catch e {
    return match e {
      flights.Problem(problem) => report_error(1, problem.message())
      bees.BeeInTwoTreatments(problem) => report_error(1, problem.message())
    }
  }

  io.with_stdout(print => print(output)) catch e {
    return report_error(3, "the output is incomplete: {e}")
  }

  0
}
