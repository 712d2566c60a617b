// The design, as a header for an allocator that's written in C or C++.
import ./design { Design }
import ./lookup

pub fn of(plan: Design) -> Text {
  table = plan.lookup
  sizes = plan.sizes()
  entry_type = "uint{8 * lookup.entry_bytes(sizes.size)}_t"
  """
    /* Written by sizeclass. Rounding loses {plan.waste()} bytes, on top of {plan.requested} requested. */
    #ifndef SIZE_CLASSES_H
    #define SIZE_CLASSES_H

    #include <stdint.h>

    #define SIZE_CLASS_COUNT {sizes.size}
    #define SIZE_CLASS_MAX {plan.limit()}
    #define SIZE_CLASS_ALIGNMENT {plan.constraints.rules.alignment}
    #define SIZE_CLASS_PAGE {plan.constraints.page_size}

    {array("uint64_t", "size_class_bytes", sizes)}

    {array("uint64_t", "size_class_pages", plan.classes.map(class => class.slabs.pages))}

    {array(entry_type, "size_class_table", table.entries.map(entry => Int(entry)))}

    /* Returns the smallest class that holds size, which must be at most SIZE_CLASS_MAX. */
    static inline unsigned size_class_of(uint64_t size) \{
      return size_class_table[{table.index_formula()}];
    }

    #endif

    """
}

fn array(item_type: Str, name: Str, numbers: [Int]) -> Text {
  var text = "static const {item_type} {name}[{numbers.size}] = \{\n"
  for row in numbers.chunks(16) { text.add("  {row.map(number => "{number},").join(" ")}\n") }

  text + "};"
}
