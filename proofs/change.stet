// Facts about how a shift travels through the items that follow an edit.

part of change

// The same items lie between two indexes in both layouts.
pub proof fn Change.crosses(self, from: Int, to: Int) {
  require @is_valid(), @first <= from <= to <= @after.size

  claim end_before(@after, to) == end_of(@after[from..to], end_before(@after, from))
  claim end_before(@before, @old_index(to))
    == end_of(@after[from..to], end_before(@before, @old_index(from)))

  end_of_range(@after, from, to)
  end_of_range(@before, @old_index(from), @old_index(to))
}

// A shift that's a multiple of every alignment in a range reaches each of its items unchanged.
pub proof fn Change.carries(self, from: Int, to: Int, strictest: Alignment) {
  spec old_end = end_before(@before, @old_index(from))
  spec new_end = end_before(@after, from)

  require @is_valid(), @first <= from <= to <= @after.size
  require every item in @after[from..to] { item.alignment <= strictest }
  require old_end % strictest == new_end % strictest

  claim every index in from..to { @shift(index) == new_end - old_end } by {
    @crosses(from, index + 1)
    shift_passes_through(@after[from..index + 1], old_end, new_end, strictest)
    @ends_of(index)
  }

  claim end_before(@after, to) - end_before(@before, @old_index(to)) == new_end - old_end
}

pub proof fn Change.ends_of(self, index: Int) {
  require @is_valid(), @first <= index < @after.size

  claim identical(@after[index], @before[@old_index(index)])
  claim end_before(@after, index + 1) == offset_of(@after, index) + @after[index].size
  claim end_before(@before, @old_index(index) + 1)
    == offset_of(@before, @old_index(index)) + @after[index].size
}
