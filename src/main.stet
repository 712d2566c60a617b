// The command: reads the options and the histogram, and prints the design.
import cli
import io
import system
import ./classes
import ./histogram { BadLine, Histogram }

// Designs an allocator's size classes from a histogram of its live requests.
// Each line of FILE, or of standard input, is SIZE COUNT, or just SIZE for one request.
data Options {
  file: cli.FileOrDash?,
  align: Alignment = 16,   // make every class a multiple of N
  classes: Positive = 32,  // use at most N classes
}

Options is cli.Cli {
  file as "FILE", align as "-a --align", classes as "-n --classes"
}

type Positive = Int where it >= 1, "must be at least 1"

type Alignment = Int
  where 1 <= it <= 1 << 30 and it.is_power_of_two(), "must be a power of two, up to 2^30"

// Why a run ended early.
data Stop { exit_code: u8, message: Text }

fn refusal(message: Str) -> Stop { Stop { exit_code: 2, message } }

fn read_histogram(options: Options) -> Histogram {
  var builder = histogram.Builder.new(), line_number = 0
  io.reader_or_stdin(options.file?.path()).each_line(line => {
    line_number += 1
    if histogram.parse_line(line) is some(bin) { builder.add(bin) }
  }) catch e {
    match e {
      BadLine(problem) => fail refusal("line {line_number}: {problem}")
      io.Error(problem) => fail refusal("{problem}")
    }
  }

  builder.finish() else fail refusal("there are no requests to design for")
}

fn run(options: Options) {
  requests = read_histogram(options)
  chosen = classes.choose(requests, options.align, options.classes) catch classes.TooManyBytes {} {
    fail refusal("the largest class times the number of requests is above 2^60")
  }

  output = "{requests.requests} requests in classes {chosen}\n"
  io.with_stdout(add => add(output)) catch e {
    fail Stop { exit_code: 3, message: "the output is incomplete: {e}" }
  }
}

fn main() -> u8 {
  options = cli.read<Options>("sizeclass") catch e { return cli.report(e) }
  run(options) catch stop {
    return io.report(stop.exit_code, "sizeclass: {system.unquoted_line(stop.message)}")
  }

  0
}
