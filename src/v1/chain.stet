// A bucket's entries, in no order, in a chain of pages. Only the page at its head ever changes.
import ./page { Entry, PageNumber }
import ./pager { Pager, wrong_page }

// When a reminder is withdrawn, by moving or removing it, its entry stays here as a dead one.
// `withdrawals` is at least the number of those, so at 0 every entry is live.
pub data Chain { head: PageNumber? = none, size: Size = 0, withdrawals: Size = 0 }

pub fn Chain.is_empty(self) -> Bool { @head is none }

pub fn Chain.is_mostly_dead(self) -> Bool { @withdrawals > @size / 2 }

pub fn Chain.push(edit self, edit pages: Pager, entry: Entry) {
  capacity = pages.tuning.cells_per_page
  if @head is some(head) and pages.read_page(head).cell_count() < capacity {
    :link(entries, _) = edit pages.edit_page(head) else fail wrong_page(head)
    entries.push(entry)
  } else {
    @head = pages.allocate(:link([entry], @head))
  }

  @size += 1
}

// Frees the page at the head, and returns its entries.
pub fn Chain.pop_page(edit self, edit pages: Pager) -> List<Entry> {
  head = @head else return []
  :link(entries, next) = pages.free(head) else fail wrong_page(head)
  @size = Size.of(@size - entries.size) else fail wrong_page(head)
  @head = next
  entries
}
