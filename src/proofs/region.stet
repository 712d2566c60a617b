part of region

spec fn is_slab_of(plan: Design, slab: Span) -> Bool {
  0 <= slab.class < plan.classes.size
    and slab.end - slab.start == plan.classes[slab.class].slabs.pages * plan.constraints.page_size
}

// What a cursor has left is in no live block, and in no other cursor.
spec fn cursors_are_free(cursors: [Cursor], blocks: [Span], carved: Int) -> Bool {
  every class, cursor in cursors {
    0 <= cursor.next <= cursor.end <= carved
      and (every block in blocks { block.end <= cursor.next or cursor.end <= block.start })
      and every other, rival in cursors {
        other == class or rival.end <= cursor.next or cursor.end <= rival.next
      }
  }
}

spec fn cursors_are_in_slabs(cursors: [Cursor], slabs: [Span], alignment: Int) -> Bool {
  alignment >= 1 and every class, cursor in cursors {
    cursor.next % alignment == 0
      and (cursor.next == cursor.end
        or is_in_a_slab(Span { class, start: cursor.next, end: cursor.end }, slabs))
  }
}
