// Reads the histogram from its file, or from standard input.
import io
import ../histogram { BadLine, Histogram }
import ./messages { refusal }
import ./options { Options }

pub fn read_histogram(options: Options) -> Histogram {
  // No line that's refused is skipped.
  claim if succeeds { histogram.Builder.add_line never failed }
  claim if succeeds { histogram.Builder.finish returned some(result) }

  var builder = histogram.Builder.new(), line_number = 0
  io.reader_or_stdin(options.file?.path()).each_line(line => {
    line_number += 1
    builder.add_line(line)
  }) catch e {
    match e {
      BadLine(problem) => fail refusal("line {line_number}: {problem}")
      io.Error(problem) => fail refusal("{problem}")
    }
  }

  builder.finish() else fail refusal("there are no requests to design for")
}
