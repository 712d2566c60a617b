// The command: reads the options and the histogram, and prints the design.
import cli
import io
import ./c_header
import ./classes
import ./command/leaving_out { Kept, is_told_if_cut_short, trim, without_large }
import ./command/messages { Stop, refusal, refusals, say }
import ./command/options { Options, is_required, requires_none_above }
import ./command/reading { read_histogram }
import ./design { Constraints, Design }
import ./histogram { Histogram }
import ./lookup
import ./region
import ./report
import ./rules { Rules }
import ./trial { Trial }

fn make_design(kept: Kept, options: Options) -> Design {
  claim if succeeds { result.can_be_carved() }
  claim if succeeds { requires_none_above(result.largest_class(), options) }

  // Both are powers of two, and the page is the larger.
  prove options.page.bytes % options.align.bytes == 0

  var required = options.required_sizes()
  required.sort()
  required.dedup()

  constraints = Constraints {
    rules: Rules { alignment: options.align.bytes, required, max_step: options.max_step },
    budget: options.classes,
    page_size: options.page.bytes,
    max_pages: options.max_pages,
    max_table_bytes: options.max_table.bytes,
    cutoff: kept.cutoff,
  }

  Design.new(kept.requests, constraints) catch e {
    fail match e {
      classes.OverBudget(budget) => refusal(over_budget(budget))
      classes.TooManyBytes(_) =>
        refusal("the largest class times the number of requests is above 2^60")
      lookup.TableTooLarge(table) => refusal(over_table(table, constraints.rules))
      design.OverBudgetAndTable(both) =>
        refusals([over_budget(both.budget), over_table(both.table, constraints.rules)])
    }
  }
}

fn over_budget(budget: classes.OverBudget) -> Text {
  "at least {budget.needed} classes are needed: raise --classes"
}

fn over_table(table: lookup.TableTooLarge, rules: Rules) -> Text {
  or_more = if table.may_be_more { " or more" } else { "" }

  // Leaving out requests can't lower a class that's required.
  advice = if rules.required.has(table.largest_class) {
    "lower the largest size in --require"
  } else {
    "set --max-size"
  }

  "the lookup table would take {table.bytes} bytes{or_more}: {advice}, or raise --max-table"
}

// A test is long if it has more than either of these.
const long_test_requests = 100_000_000
const long_test_slab_bytes = 2 << 30

fn announce_if_long(plan: Design, requests: Histogram) {
  slab_bytes = plan.predicted().all()
  if requests.requests > long_test_requests or slab_bytes > long_test_slab_bytes {
    announce(requests.requests, slab_bytes)
  }
}

fn announce(requests: Int, slab_bytes: Int) {
  claim Log.line.calls.size == 1

  say(
    "a long test is starting (requests: {requests}, bytes of slabs: {slab_bytes}); --no-test skips it"
  )
}

fn test_design(plan: Design, requests: Histogram, options: Options) -> Trial {
  proved require plan.can_be_carved()

  trial.run(plan, requests, options.region.bytes, () => announce_if_long(plan, requests)) catch e {
    fail match e {
      trial.SlabTooLarge(slab) =>
        refusal("a slab of {slab.bytes} bytes doesn't fit in the region: raise --region")
      trial.RegionTooLarge(region) =>
        refusal("a region of {region.bytes} bytes can't be addressed: lower --region")
      trial.Discrepancy(found) => Stop {
        exit_code: 1,
        reasons: ["the test failed: {found}, where {plan.predicted()} was predicted"],
      }
    }
  }
}

spec fn is_asked_for(constraints: Constraints, options: Options) -> Bool {
  constraints.rules.alignment == options.align.bytes
    and (every size: Int {
      constraints.rules.required.has(size) == is_required(size, options)
    })
    and constraints.rules.max_step == options.max_step
    and constraints.budget == options.classes
    and constraints.page_size == options.page.bytes
    and constraints.max_pages == options.max_pages
    and constraints.max_table_bytes == options.max_table.bytes
}

// Whether this run made the design, and has seen it pass its test or was told to skip that.
spec fn is_fit_to_print(plan: Design, options: Options) -> Bool {
  Design.new returned plan and (options.no_test or trial.run(plan: plan) returned _)
}

// Whether the requests that were read and are within the limit are just those that were counted.
spec fn serves_just_what_it_counted(plan: Design) -> Bool {
  any read_histogram(_) returned all {
    any Design.new(counted, _) returned made {
      made == plan and every bin in all.bins { (bin.size <= plan.limit()) == counted.bins.has(bin) }
    }
  }
}

spec fn is_limit_within_max_size_and_table(plan: Design, options: Options) -> Bool {
  (options.max_size is not some(max_size) or plan.limit() <= max_size.bytes)
    and plan.limit() <= (plan.lookup.entries.size - 1) << plan.lookup.shift
}

// Whether a trim that took any request has said so if it left a required size above the limit.
spec fn is_told_if_trim_cut_short(plan: Design, options: Options) -> Bool {
  any trim(given, _) returned kept {
    kept.requests == given or is_told_if_cut_short(plan.limit(), options)
  }
}

// Whether a long test has been announced once, with its own numbers, or a short one not at all.
spec fn is_announced_if_long(plan: Design, requests: Histogram) -> Bool {
  slab_bytes =
    plan.classes.sum(class => class.slabs.count * class.slabs.pages) * plan.constraints.page_size
  if requests.requests > 100_000_000 or slab_bytes > 2_147_483_648 {
    announce.calls.size == 1 and any announce(count, bytes) returned _ {
      count == requests.requests and bytes == slab_bytes
    }
  } else {
    announce never called
  }
}

fn run(options: Options) {
  // The design is made for the user's requests and options, and is tested on those requests.
  claim before read_histogram(given) { given == options }
  claim before without_large(requests, given) {
    read_histogram returned requests and given == options
  }

  claim before trim(requests, given) { without_large returned requests and given == options }
  claim before Design.new(_, constraints) { is_asked_for(constraints, options) }
  claim before Design.new(requests, constraints) {
    any trim(_, _) returned kept {
      requests == kept.requests and constraints.cutoff == kept.cutoff
    }
  }

  claim before trial.run(_, requests, _, _) {
    any trim(_, _) returned kept { requests == kept.requests }
  }

  // A long test says so before it has a region to make requests in.
  claim before region.Region.new(plan, _) {
    any trim(_, _) returned kept { is_announced_if_long(plan, kept.requests) }
  }

  claim if options.no_test { announce never called }

  // Whatever the format, an untested design goes out only with --no-test.
  claim before io.with_stdout(_) { options.no_test or trial.run returned _ }
  claim before c_header.of(plan) { is_fit_to_print(plan, options) }
  claim before report.of(plan, _) { is_fit_to_print(plan, options) }

  // Either format stops at the right size.
  claim before c_header.of(plan) { serves_just_what_it_counted(plan) }
  claim before report.of(plan, _) { serves_just_what_it_counted(plan) }
  claim before c_header.of(plan) { is_limit_within_max_size_and_table(plan, options) }
  claim before report.of(plan, _) { is_limit_within_max_size_and_table(plan, options) }

  // The limit that --trim warns of is the one that's printed.
  claim before c_header.of(plan) { is_told_if_trim_cut_short(plan, options) }
  claim before report.of(plan, _) { is_told_if_trim_cut_short(plan, options) }

  // Two steps each say how many requests they left out, and the report's rows have all the rest.
  claim without_large.calls.size <= 1 and trim.calls.size <= 1
  claim never uses leaving_out.say_left_out except [without_large, trim]
  claim before report.of(plan, _) {
    any trim(_, _) returned kept {
      plan.classes.sum(class => class.usage.requests) == kept.requests.requests
    }
  }

  // Nothing else speaks for --trim.
  claim never uses leaving_out.say_nothing_trimmed except [trim]
  claim never uses leaving_out.say_limit_lowered except [trim]

  // The report's measured column comes from the test.
  claim before report.of(_, tested) {
    if tested is some(done) { trial.run returned done } else { options.no_test }
  }

  claim if succeeds {
    match options.format {
      :report => any report.of(_, _) returned text { io.printed() == text.bytes }
      :c => any c_header.of(_) returned text { io.printed() == text.bytes }
    }
  }

  kept = trim(without_large(read_histogram(options), options), options)
  plan = make_design(kept, options)
  tested: Trial? = if options.no_test { none } else { test_design(plan, kept.requests, options) }
  output = match options.format {
    :report => report.of(plan, tested)
    :c => c_header.of(plan)
  }

  io.with_stdout(add => add(output)) catch e {
    fail Stop { exit_code: 3, reasons: ["the output is incomplete: {e}"] }
  }
}

fn main() -> u8 {
  claim before run(options) { cli.read<Options>(_, _, _, _, _) returned options }
  claim if trial.run failed trial.Discrepancy(_) { result == 1 }
  claim if run returned _ { result == 0 }
  claim after cli.read<Options>(_, _, _, _, _) returned _ { run called }

  // A run that ends early says so, and prints nothing unless it was the printing that failed.
  claim if run failed _ { result != 0 and (result == 3 or io.with_stdout never called) }
  claim never uses Stdout except [io.with_stdout, cli.read, cli.report]
  claim never uses io.with_stdout except [run]

  // A run that's refused announces no test.
  claim if result == 2 { announce never called }

  options = cli.read<Options>("sizeclass") catch e { return cli.report(e) }
  run(options) catch stop {
    for reason in stop.reasons { say(reason) }
    return stop.exit_code
  }

  0
}
