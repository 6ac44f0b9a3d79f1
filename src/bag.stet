// Entries, any of which may be there more than once. It's quick to say that one isn't there.
import ./page { Entry }

// `filter` has a bit set for each id that was added, among many more that are clear.
pub type Bag { pub readonly size: Size, counts: Map<Entry, Int>, filter: List<u64> }

pub fn Bag.new(expected_size: Size) -> Bag {
  Bag { size: 0, counts: Map(), filter: List.filled(1 + expected_size, u64(0)) }
}

inline fn Bag.filter_bit(self, id: u64) -> (Int, u64) {
  hash = id *% 0xd6e8_feb8_6659_fd93
  (Int(hash.mul_high(u64(@filter.size))), u64(1) << Int((hash >> 32) & 63))
}

pub fn Bag.add(edit self, entry: Entry) {
  (word, bit) = @filter_bit(entry.id)
  @filter[word] |= bit
  @counts.increment(entry)
  @size += 1
}

// Returns false if the entry isn't there.
pub inline fn Bag.remove_one(edit self, entry: Entry) -> Bool {
  (word, bit) = @filter_bit(entry.id)
  @filter[word] & bit != 0 and @decrement(entry)
}

fn Bag.decrement(edit self, entry: Entry) -> Bool {
  edit count = @counts.get(entry) else return false
  if count == 0 { return false }
  count -= 1
  @size -= 1
  true
}

pub fn Bag.each<E>(self, visit: fn(Entry) fails E) {
  for entry, count in @counts {
    for _ in 0..count { visit(entry) }
  }
}
