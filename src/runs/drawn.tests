// Histograms and options that are drawn at random. Each test chooses its own ranges for them.
import random
import server/scenarios { CommandResult, run_command }
import ../histogram { Bin }
import ../plain

// A histogram, and the options to run it with. An option that's none isn't given.
pub data DrawnRun {
  lines: List<Bin>,
  is_one_per_line: Bool = false,  // Whether each request is written by itself, with no count.
  alignment: Int,
  budget: Int? = none,
  page: Int = 64,
  max_pages: Int? = none,
  required: List<List<Int>> = [],  // One list for each --require.
  max_step: Int? = none,
  max_size: Int? = none,
  trim: Int? = none,
}

// Returns up to `lines` lines. Each has a size below `sizes`, and a count of up to `counts`.
pub fn draw_lines(edit rng: random.Rng, lines: Int, sizes: Int, counts: Int) -> List<Bin> {
  var drawn = List<Bin>()
  for _ in 0..=rng.below(lines) {
    drawn.push(Bin { size: rng.below(sizes), count: 1 + rng.below(counts) })
  }

  drawn
}

// A run that has at least one request left after its options. The sizes are close together, so the
// limit often falls on or beside a class.
pub fn draw_run(seed: u32) -> DrawnRun {
  var rng = random.new(seed)
  lines = draw_lines(edit rng, lines: 10, sizes: 40, counts: 4)
  var drawn = DrawnRun { lines, is_one_per_line: true, alignment: 1 << rng.below(5) }
  if rng.below(2) == 0 { drawn.max_size = lines[0].size + rng.below(20) }

  drawn.trim = rng.below(drawn.within().size)
  for _ in 0..rng.below(4) {
    drawn.required.push([drawn.alignment * (1 + rng.below(48 / drawn.alignment))])
  }

  if rng.below(3) == 0 { drawn.max_step = 100 }

  drawn
}

// The size of each request.
pub fn DrawnRun.requests(self) -> List<Int> {
  @lines.flat_map(line => List.filled(line.count, Int(line.size)))
}

// The requests that --max-size keeps.
pub fn DrawnRun.within(self) -> List<Int> {
  @requests().filter(size => size <= (@max_size else size))
}

// The requests that --trim keeps too.
pub fn DrawnRun.kept(self) -> List<Int> { plain.trim(@within(), @trim else 0) }

pub fn DrawnRun.required_sizes(self) -> List<Int> { @required.join([]) }

pub fn DrawnRun.run(self, more_options: Str = "") -> CommandResult {
  var options = "-a {@alignment} --page {@page}"
  for (name, given) in [
    ("-n", @budget),
    ("--max-pages", @max_pages),
    ("--max-step", @max_step),
    ("--max-size", @max_size),
    ("--trim", @trim),
  ] {
    if given is some(value) { options.add(" {name} {value}") }
  }

  for sizes in @required {
    options.add(" --require {sizes.map(size => "{size}").join(",")}")
  }

  lines = if @is_one_per_line {
    @requests().map(size => "{size}\n")
  } else {
    @lines.map(line => "{line.size} {line.count}\n")
  }

  run_command("{options} {more_options}", input: lines.join(""))
}
