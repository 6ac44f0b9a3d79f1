// The order of the due list, which is by time and then by id, and how entries are sorted into it.
import ./page { Entry }
import ./sorter { Sorter }

// No entry is before this one.
pub const lowest_entry = Entry { id: 0, due: 0 }

pub inline fn is_before(a: Entry, b: Entry) -> Bool {
  claim result == ((a.due, a.id) < (b.due, b.id))

  a.due < b.due + Int(a.id < b.id)
}

pub spec fn is_in_order(entries: [Entry]) -> Bool {
  every j in 0..entries.size {
    every i in 0..j { not is_before(entries[j], entries[i]) }
  }
}

pub spec fn due_part(queue: [Entry], clock: Int) -> [Entry] {
  queue.filter(entry => entry.due <= clock)
}

// In a queue that's in order, what's due comes before all that isn't.
pub proof fn due_part_comes_first(queue: [Entry], clock: Int) {
  about due_part(queue, clock)

  require is_in_order(queue)

  claim due_part(queue, clock).is_prefix_of(queue)
  claim every i, entry in queue { (entry.due <= clock) == (i < due_part(queue, clock).size) }

  if queue.last() is some(newest) { due_part_comes_first(queue[..queue.size - 1], clock) }
}

// A due list depends only on which entries are due, and not on the jumps that brought them there.
pub proof fn arrival_order_is_ignored(a: [Entry], b: [Entry], clock: Int) {
  require is_in_order(a), is_in_order(b)
  require every entry: Entry { entry.due > clock or a.count_of(entry) == b.count_of(entry) }

  claim due_part(a, clock) == due_part(b, clock)

  permutation_sorted(due_part(a, clock), due_part(b, clock), (x, y) => is_before(x, y))
}

fn is_sorted(entries: [Entry]) -> Bool {
  claim if result { is_in_order(entries) }

  for i in 1..entries.size {
    if is_before(entries[i], entries[i - 1]) { return false }
  }

  true
}

// An entry's rank has its time's distance from the earliest, and below that the top of its id.
pub fn sort(edit sorter: Sorter<Entry>, edit entries: List<Entry>) {
  claim is_in_order(entries)
  claim every entry: Entry { entries.count_of(entry) == (old entries).count_of(entry) }

  if is_sorted(entries) { return }

  var id_bits: u64 = 1
  for entry in entries { id_bits |= entry.id }
  (earliest, latest) = page.time_range(entries)
  time_bits = max(u64(latest - earliest).bit_width(), 1)
  id_shift = id_bits.leading_zeros()
  sorter.sort(
    edit entries,
    entry => (u64(entry.due - earliest) << (64 - time_bits))
      | ((entry.id << id_shift) >> time_bits),
    (a, b) => is_before(a, b),
  )
}
