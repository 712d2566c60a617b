// The command. `run` reads the histogram, leaves out the large requests, makes a design, tests it
// and prints it. Each step before the printing has a module in command/, and the claims here say
// how the steps fit together.
import cli
import io
import ./c_header
import ./command/designing { is_asked_for, make_design }
import ./command/leaving_out { is_told_if_cut_short, trim, without_large }
import ./command/messages { Stop, say }
import ./command/options { Options }
import ./command/reading { read_histogram }
import ./command/testing { is_announced_if_long, test_design }
import ./design { Design }
import ./region
import ./report
import ./trial { Trial }

fn main() -> u8 {
  claim before run(options) { cli.read<Options>(_, _, _, _, _) returned options }
  claim if trial.run failed trial.Discrepancy(_) { result == 1 }
  claim if run returned _ { result == 0 }
  claim after cli.read<Options>(_, _, _, _, _) returned _ { run called }

  // A run that ends early says so, and prints nothing unless it was the printing that failed.
  claim if run failed _ { result != 0 and (result == 3 or io.with_stdout never called) }
  claim never uses Stdout except [io.with_stdout, cli.read, cli.report]
  claim never uses io.with_stdout except [run]

  // A run that's refused announces no test.
  claim if result == 2 { testing.announce never called }

  options = cli.read<Options>("sizeclass") catch e { return cli.report(e) }
  run(options) catch stop {
    for reason in stop.reasons { say(reason) }
    return stop.exit_code
  }

  0
}

fn run(options: Options) {
  // The design is made for the user's requests and options, and is tested on those requests.
  claim before read_histogram(given) { given == options }
  claim before without_large(requests, given) {
    read_histogram returned requests and given == options
  }

  claim before trim(requests, given) { without_large returned requests and given == options }
  claim before Design.new(_, constraints) { is_asked_for(constraints, options) }
  claim before Design.new(requests, constraints) {
    any trim(_, _) returned kept {
      requests == kept.requests and constraints.cutoff == kept.cutoff
    }
  }

  claim before trial.run(_, requests, _, _) {
    any trim(_, _) returned kept { requests == kept.requests }
  }

  // A long test says so before it has a region to make requests in.
  claim before region.Region.new(plan, _) {
    any trim(_, _) returned kept { is_announced_if_long(plan, kept.requests) }
  }

  claim if options.no_test { testing.announce never called }

  // Whatever the format, an untested design goes out only with --no-test.
  claim before io.with_stdout(_) { options.no_test or trial.run returned _ }
  claim before c_header.of(plan) { is_fit_to_print(plan, options) }
  claim before report.of(plan, _) { is_fit_to_print(plan, options) }

  // Either format stops at the right size.
  claim before c_header.of(plan) { serves_just_what_it_counted(plan) }
  claim before report.of(plan, _) { serves_just_what_it_counted(plan) }
  claim before c_header.of(plan) { is_limit_within_max_size_and_table(plan, options) }
  claim before report.of(plan, _) { is_limit_within_max_size_and_table(plan, options) }

  // The limit that --trim warns of is the one that's printed.
  claim before c_header.of(plan) { is_told_if_trim_cut_short(plan, options) }
  claim before report.of(plan, _) { is_told_if_trim_cut_short(plan, options) }

  // Two steps each say how many requests they left out, and the report's rows have all the rest.
  claim without_large.calls.size <= 1 and trim.calls.size <= 1
  claim never uses leaving_out.say_left_out except [without_large, trim]
  claim before report.of(plan, _) {
    any trim(_, _) returned kept {
      plan.classes.sum(class => class.usage.requests) == kept.requests.requests
    }
  }

  // Nothing else speaks for --trim.
  claim never uses leaving_out.say_nothing_trimmed except [trim]
  claim never uses leaving_out.say_limit_lowered except [trim]

  // The report's measured column comes from the test.
  claim before report.of(_, tested) {
    if tested is some(done) { trial.run returned done } else { options.no_test }
  }

  claim if succeeds {
    match options.format {
      :report => any report.of(_, _) returned text { io.printed() == text.bytes }
      :c => any c_header.of(_) returned text { io.printed() == text.bytes }
    }
  }

  kept = trim(without_large(read_histogram(options), options), options)
  plan = make_design(kept, options)
  tested: Trial? = if options.no_test { none } else { test_design(plan, kept.requests, options) }
  output = match options.format {
    :report => report.of(plan, tested)
    :c => c_header.of(plan)
  }

  io.with_stdout(add => add(output)) catch e {
    fail Stop { exit_code: 3, reasons: ["the output is incomplete: {e}"] }
  }
}

// Whether this run made the design, and has seen it pass its test or was told to skip that.
spec fn is_fit_to_print(plan: Design, options: Options) -> Bool {
  Design.new returned plan and (options.no_test or trial.run(plan: plan) returned _)
}

// Whether the requests that were read and are within the limit are just those that were counted.
spec fn serves_just_what_it_counted(plan: Design) -> Bool {
  any read_histogram(_) returned all {
    any Design.new(counted, _) returned made {
      made == plan and every bin in all.bins { (bin.size <= plan.limit()) == counted.bins.has(bin) }
    }
  }
}

spec fn is_limit_within_max_size_and_table(plan: Design, options: Options) -> Bool {
  (options.max_size is not some(max_size) or plan.limit() <= max_size.bytes)
    and plan.limit() <= (plan.lookup.entries.size - 1) << plan.lookup.shift
}

// Whether a trim that took any request has said so if it left a required size above the limit.
spec fn is_told_if_trim_cut_short(plan: Design, options: Options) -> Bool {
  any trim(given, _) returned kept {
    kept.requests == given or is_told_if_cut_short(plan.limit(), options)
  }
}
