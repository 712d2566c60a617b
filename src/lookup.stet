// The table that takes a request's size to its class.
//
// Every class is a multiple of 2^shift, so all the sizes in one step of that length share a class,
// and an entry. The shift is the largest that the classes allow, which may be above the
// alignment's.
import ./rounding { ascends }

pub type Shift = Int where 0 <= it <= 62

pub type Lookup {
  pub readonly classes: List<Int>,
  pub readonly shift: Shift,
  pub readonly entries: List<u32>,
}
  claim every class in @classes { class % (1 << @shift) == 0 }
  claim every step, entry in @entries { is_first_fit(@classes, entry, step << @shift) }

  // The table reaches the largest class.
  claim @classes.size > 0 and (@entries.size - 1) << @shift == @classes[@classes.size - 1]

// Whether class number `index` holds `size`, and no earlier one does.
pub spec fn is_first_fit(classes: [Int], index: Int, size: Int) -> Bool {
  0 <= index < classes.size
    and classes[index] >= size
    and every earlier in 0..index { classes[earlier] < size }
}

pub spec fn are_multiples(classes: [Int], shift: Shift) -> Bool {
  every class in classes { class % (1 << shift) == 0 }
}

// The table would take more bytes than it's allowed.
pub data TableTooLarge {
  bytes: i128,
  largest_class: Int,
  may_be_more: Bool = false,  // The classes aren't chosen yet, and may need wider entries.
}

pub fn Lookup.new(classes: [Int], max_bytes: Int) -> Lookup {
  require classes.size > 0 and classes[0] > 0, rounding.is_ascending(classes)
  claim if succeeds { result.classes == classes and result.bytes() <= max_bytes }

  // It's refused only if no step that the classes allow gives a table that's small enough.
  claim every shift in 0..=62 {
    steps = classes[classes.size - 1] / (1 << shift) + 1
    if are_multiples(classes, shift) and steps * entry_bytes(classes.size) <= max_bytes { succeeds }
  }

  shift = common_shift(classes)
  largest_class = classes[classes.size - 1]
  steps = (largest_class >> shift) + 1
  bytes = steps * entry_bytes(classes.size)
  if bytes > max_bytes { fail TableTooLarge { bytes, largest_class } }

  var entries = List<u32>()
  for step in 0..steps {
    entries.push(u32(classes.partition_point(class => class < step << shift)))
  }

  Lookup { classes, shift, entries }
}

// Returns the number of the class, by one read of the table.
pub inline fn Lookup.class_of(self, size: Int) -> Int {
  require size >= 0
  claim is_first_fit(@classes, result, size)
  claim if ascends(@classes) { @classes[result] == rounding.smallest_fit(@classes, size) }

  @entries[(size + (1 << @shift) - 1) >> @shift]
}

// The index that `class_of` reads, in C's notation.
pub fn Lookup.index_formula(self) -> Text { "(size + {(1 << @shift) - 1}) >> {@shift}" }

// The table's size in an allocator, which stores each entry as narrowly as it can.
pub fn Lookup.bytes(self) -> Int { @entries.size * entry_bytes(@classes.size) }

pub table entry_bytes(classes: Int) -> Int {
  ..=256    => 1
  ..=65_536 => 2
  else      => 4
}

// An entry is wide enough for every class's number, and half of it wouldn't be.
claim every classes in 1..=1 << 32 {
  bits = 8 * entry_bytes(classes)
  classes <= 1 << bits and (bits == 8 or classes > 1 << (bits / 2))
}

fn common_shift(classes: [Int]) -> Shift {
  claim every class in classes { class % (1 << result) == 0 }
  claim every shift in 0..=62 {
    if are_multiples(classes, shift) { shift <= result }
  }

  var shift: Shift = 0
  while shift < 62 and classes.all(class => class % (2 << shift) == 0) { shift += 1 }

  shift
}
