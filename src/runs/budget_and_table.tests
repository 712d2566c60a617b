// Designs that are refused for their budget or their table.
import server/scenarios { run_command }
import ../main { with_tool }
import ./drawn { draw_run }
import ./expected {
  after_saying, refused_for_budget, refused_for_required, refused_for_sums, refused_for_table,
}
import ./printed { largest_class_in, table_in }

test "required classes count against the budget, --max-table and 2^60" with scenarios {
  with_tool(() => {
    expect run_command("in -n 2 --require 32,64,32") == refused_for_budget(3)
    expect run_command("in --require 2M") == refused_for_required("131073 bytes")
    expect run_command("in -a 1 --require {Int.max_value()}") == refused_for_sums()
  })
}

test "a budget that's too small is refused with the smallest that would do" with scenarios {
  (options, input) = ("--max-step 25 --require 32K", "24 10\n6513 1\n")
  with_tool(() => {
    expect run_command("-n 33 {options}", input: input) == refused_for_budget(34)
    expect run_command("-n 34 {options}", input: input).stdout.starts_with("34 classes")
  })
}

test "a design whose table isn't small is refused" with scenarios {
  with_tool(() => {
    expect run_command("", input: "16\n2097152\n") == refused_for_table("131073 bytes")
    expect run_command("--max-table 129K", input: "16\n2097152\n").exit_code == 0
  })
}

test "with a bound on the steps, a huge size is refused for its table at once" with scenarios {
  huge = "24 10\n1000000000000 1\n"
  with_tool(() => {
    expect run_command("-n 200 --max-step 25", input: huge)
      == refused_for_table("62500000001 bytes")
    expect run_command("-n 257 --max-step 25", input: huge)
      == refused_for_table("62500000001 bytes or more")

    most = Int.max_value()
    expect run_command("in -a 1 -n {most} --max-step 0 --require {most}")
      == refused_for_required("36893488147419103232 bytes")

    both = run_command("--max-step 0", input: huge)
    expect both == after_saying(
      refused_for_budget(62500000000).stderr,
      refused_for_table("250000000004 bytes"),
    )
  })
}

test "with a bound on the steps, --max-table goes by the classes that are chosen" with scenarios {
  every_size = List.filled_by(300, at => "{at + 1}\n").join("")
  options = "-a 1 --max-step 100 --no-test"
  with_tool(() => {
    expect run_command("{options} -n 300 --max-table 301", input: "300").exit_code == 0
    expect run_command("{options} --max-table 300", input: "300") == refused_for_table("301 bytes")
    expect run_command("{options} -n 300 --max-table 301", input: every_size)
      == refused_for_table("602 bytes")
  })
}

test "a bound of 0 needs a class for every aligned size" with scenarios {
  with_tool(() => {
    expect run_command("--max-step 0", input: "24 10\n2097152 1\n")
      == after_saying(refused_for_budget(131072).stderr, refused_for_table("524292 bytes"))
  })
}

test "a table that ends at a required size is refused with advice about --require" with scenarios {
  (options, input, expected) = each(
    ("--require 16,2M --max-size 1K", "24", refused_for_required("131073 bytes")),
    ("--require 2M --max-step 25 -n 300", "24", refused_for_required("131073 bytes or more")),
    ("--require 16,2M", "2097137", refused_for_required("131073 bytes")),
    ("--require 16,2M", "2097153", refused_for_table("131074 bytes")),
    ("--require 2M --max-step 25 -n 300", "2097153", refused_for_table("131074 bytes or more")),
  )

  with_tool(() => { expect run_command(options, input: input) == expected })
}

test "advice about --require follows a refusal of the budget" with scenarios {
  with_tool(() => {
    expect run_command("--require 2M --max-step 0", input: "24")
      == after_saying(refused_for_budget(131072).stderr, refused_for_required("524292 bytes"))
  })
}

// The same run with room for its table shows where that ends.
test "a table's refusal names the option that its largest class comes from" (seed: u32)
    with scenarios {
  drawn = draw_run(seed)
  with_tool(() => {
    accepted = drawn.run()
    bytes = table_in(accepted.stdout).bytes
    expected = if drawn.required_sizes().has(largest_class_in(accepted.stdout)) {
      refused_for_required("{bytes} bytes")
    } else {
      refused_for_table("{bytes} bytes")
    }

    expect drawn.run("--max-table {bytes - 1}") == after_saying(accepted.stderr, expected)
  })
}
