// The text that the tests expect of the command. It's spelled out here, apart from the program.
import server/scenarios { CommandResult }

fn line(message: Str) -> Text { "sizeclass: {message}\n" }

pub fn left_out_by(option: Str, count: Int) -> Text {
  if count == 0 { "" } else { line("requests left out by {option}: {count}") }
}

pub fn took_nothing(count: Int, size: Int) -> Text {
  line("--trim took nothing: {count} requests have the largest size, {size}")
}

pub fn lowered_limit(limit: Int, required: Int) -> Text {
  line("--trim lowered the limit to {limit}, below the required size {required}")
}

pub fn refused(message: Str) -> CommandResult {
  CommandResult { exit_code: 2, stderr: line(message) }
}

pub fn refused_for_line(number: Int) -> CommandResult {
  refused("line {number}: expected SIZE or SIZE COUNT, in decimal digits")
}

pub fn refused_for_budget(needed: Int) -> CommandResult {
  refused("at least {needed} classes are needed: raise --classes")
}

pub fn refused_for_sums() -> CommandResult {
  refused("the largest class times the number of requests is above 2^60")
}

pub fn refused_for_table(size: Str) -> CommandResult {
  refused("the lookup table would take {size}: set --max-size, or raise --max-table")
}

pub fn refused_for_required(size: Str) -> CommandResult {
  refused(
    "the lookup table would take {size}: lower the largest size in --require, or raise --max-table"
  )
}

pub fn refused_for_slab(bytes: Int) -> CommandResult {
  refused("a slab of {bytes} bytes doesn't fit in the region: raise --region")
}

pub fn refused_for_region(bytes: Int) -> CommandResult {
  refused("a region of {bytes} bytes can't be addressed: lower --region")
}

// The same result, with some lines before its own on standard error.
pub fn after_saying(lines: Str, result: CommandResult) -> CommandResult {
  CommandResult { ..result, stderr: lines + result.stderr }
}

// The last line of a report whose limit is below its largest class.
pub fn limit_line(limit: Int) -> Text {
  "the classes serve only requests of at most {limit} bytes\n"
}

// What differs from one header of up to 256 classes to another.
pub data Header {
  lost: Int,
  requested: Int,
  limit: Int,
  alignment: Int = 16,
  page: Int = 4096,
  sizes: List<Int>,
  pages: List<Int>,
  table: List<Int>,
  shift: Int,
}

pub fn Header.text(self) -> Text {
  """
    /* Written by sizeclass. Rounding loses {@lost} bytes, on top of {@requested} requested. */
    #ifndef SIZE_CLASSES_H
    #define SIZE_CLASSES_H

    #include <stdint.h>

    #define SIZE_CLASS_COUNT {@sizes.size}
    #define SIZE_CLASS_MAX {@limit}
    #define SIZE_CLASS_ALIGNMENT {@alignment}
    #define SIZE_CLASS_PAGE {@page}

    static const uint64_t size_class_bytes[{@sizes.size}] = \{{sixteen_to_a_line(@sizes)}
    };

    static const uint64_t size_class_pages[{@pages.size}] = \{{sixteen_to_a_line(@pages)}
    };

    static const uint8_t size_class_table[{@table.size}] = \{{sixteen_to_a_line(@table)}
    };

    /* Returns the smallest class that holds size, which must be at most SIZE_CLASS_MAX. */
    static inline unsigned size_class_of(uint64_t size) \{
      return size_class_table[{index_formula(@shift)}];
    }

    #endif

    """
}

pub fn index_formula(shift: Int) -> Text { "(size + {(1 << shift) - 1}) >> {shift}" }

fn sixteen_to_a_line(numbers: [Int]) -> Text {
  var text = ""
  for at, number in numbers {
    text.add("{if at % 16 == 0 { "\n  " } else { " " }}{number},")
  }

  text
}
