// Makes the design that the options ask for, or words its refusal.
import ../classes { OverBudget, TooManyBytes }
import ../design { Constraints, Design, OverBudgetAndTable }
import ../lookup { TableTooLarge }
import ../rules { Rules }
import ./leaving_out { Kept }
import ./messages { refusal, refusals }
import ./options { Options, is_required, requires_none_above }

pub fn make_design(kept: Kept, options: Options) -> Design {
  claim if succeeds { result.can_be_carved() }
  claim if succeeds { requires_none_above(result.largest_class(), options) }

  // Both are powers of two, and the page is the larger.
  prove options.page.bytes % options.align.bytes == 0

  var required = options.required_sizes()
  required.sort()
  required.dedup()

  constraints = Constraints {
    rules: Rules { alignment: options.align.bytes, required, max_step: options.max_step },
    budget: options.classes,
    page_size: options.page.bytes,
    max_pages: options.max_pages,
    max_table_bytes: options.max_table.bytes,
    cutoff: kept.cutoff,
  }

  Design.new(kept.requests, constraints) catch e {
    fail match e {
      OverBudget(budget) => refusal(over_budget(budget))
      TooManyBytes(_) => refusal("the largest class times the number of requests is above 2^60")
      TableTooLarge(table) => refusal(over_table(table, constraints.rules))
      OverBudgetAndTable(both) =>
        refusals([over_budget(both.budget), over_table(both.table, constraints.rules)])
    }
  }
}

fn over_budget(budget: OverBudget) -> Text {
  "at least {budget.needed} classes are needed: raise --classes"
}

fn over_table(table: TableTooLarge, rules: Rules) -> Text {
  or_more = if table.may_be_more { " or more" } else { "" }

  // Leaving out requests can't lower a class that's required.
  advice = if rules.required.has(table.largest_class) {
    "lower the largest size in --require"
  } else {
    "set --max-size"
  }

  "the lookup table would take {table.bytes} bytes{or_more}: {advice}, or raise --max-table"
}

// Whether the constraints are just those that the options give.
pub spec fn is_asked_for(constraints: Constraints, options: Options) -> Bool {
  constraints.rules.alignment == options.align.bytes
    and (every size: Int {
      constraints.rules.required.has(size) == is_required(size, options)
    })
    and constraints.rules.max_step == options.max_step
    and constraints.budget == options.classes
    and constraints.page_size == options.page.bytes
    and constraints.max_pages == options.max_pages
    and constraints.max_table_bytes == options.max_table.bytes
}
