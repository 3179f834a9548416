// Facts about how a shift travels through the items that follow an edit.

part of change

// A shift that's a multiple of every alignment in a range reaches each of its items unchanged.
pub proof fn Change.carries(self, from: Int, to: Int, shift: Int) {
  require @is_valid(), @first <= from <= to <= @after.size, shift == @drift(from)
  require every index in from..to { @after[index].power() <= shift.trailing_zeros() }
  decreases to

  claim every index in from..to { @shift(index) == shift }
  claim every index in from..to + 1 { @drift(index) == shift }

  if from < to {
    @carries(from, to - 1, shift)
    @ends_of(to - 1)
    shift_passes(end_before(@before, @old_index(to - 1)), shift, @after[to - 1].power())
  }
}

pub proof fn Change.ends_of(self, index: Int) {
  require @is_valid(), @first <= index < @after.size

  claim identical(@after[index], @before[@old_index(index)])
  claim offset_of(@after, index) == aligned(end_before(@after, index), @after[index].power())
  claim offset_of(@before, @old_index(index))
    == aligned(end_before(@before, @old_index(index)), @after[index].power())
  claim end_before(@after, index + 1) == offset_of(@after, index) + @after[index].size
  claim @drift(index + 1) == @shift(index)

  end_of_one_more(@after, index, 0)
  end_of_one_more(@before, @old_index(index), 0)
}
