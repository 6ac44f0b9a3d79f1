// Entries, any of which may be there more than once. It's quick to say that one isn't there.
import ./page { Entry }

// `filter` has a bit set for each id that was added, among many more that are clear.
pub type Bag { pub readonly size: Size, counts: Map<Entry, Int>, filter: List<u64> }
  claim @size == @counts.values().sum()
  claim every entry, count in @counts { count >= 0 and passes(@filter, entry.id) }

spec fn passes(filter: [u64], id: u64) -> Bool {
  (word, bit) = filter_bit(filter.size, id)
  filter.get(word) is some(bits) and bits & bit != 0
}

pub spec fn Bag.count_of(self, entry: Entry) -> Int {
  claim 0 <= result <= @size

  @counts.get(entry) else 0
}

pub fn Bag.new(expected_size: Size) -> Bag {
  Bag { size: 0, counts: Map(), filter: List.filled(1 + expected_size, u64(0)) }
}

inline fn filter_bit(words: Size, id: u64) -> (Int, u64) {
  hash = id *% 0xd6e8_feb8_6659_fd93
  (Int(hash.mul_high(u64(words))), u64(1) << Int((hash >> 32) & 63))
}

pub fn Bag.add(edit self, entry: Entry) {
  claim every other: Entry {
    @count_of(other) == (old self).count_of(other) + Int(other == entry)
  }

  (word, bit) = filter_bit(@filter.size, entry.id)
  @filter[word] |= bit
  @counts.increment(entry)
  @size += 1
}

pub fn Bag.add_all(edit self, entries: [Entry]) {
  claim every entry: Entry {
    @count_of(entry) == (old self).count_of(entry) + entries.count_of(entry)
  }

  for entry in entries { @add(entry) }
}

// Returns false if the entry isn't there.
pub inline fn Bag.remove_one(edit self, entry: Entry) -> Bool {
  claim result == ((old self).count_of(entry) > 0)
  claim every other: Entry {
    @count_of(other) == (old self).count_of(other) - Int(result and other == entry)
  }

  (word, bit) = filter_bit(@filter.size, entry.id)
  @filter[word] & bit != 0 and @decrement(entry)
}

fn Bag.decrement(edit self, entry: Entry) -> Bool {
  edit count = @counts.get(entry) else return false
  if count == 0 { return false }
  count -= 1
  @size -= 1
  true
}

// Each entry that's in both the bag and the list leaves both.
pub fn Bag.cancel_out(edit self, edit entries: List<Entry>) {
  claim every entry: Entry {
    entries.count_of(entry) - @count_of(entry)
      == (old entries).count_of(entry) - (old self).count_of(entry)
  }

  claim every entry in entries { @count_of(entry) == 0 }

  if @size == 0 { return }
  var kept: Size = 0
  for i in 0..entries.size {
    invariant kept <= i and entries[i..] == (old entries)[i..]
    invariant every at in 0..kept { @count_of(entries[at]) == 0 }
    invariant every other: Entry {
      entries[..kept].count_of(other) - @count_of(other)
        == (old entries)[..i].count_of(other) - (old self).count_of(other)
    }

    if @remove_one(entries[i]) { continue }
    entries[kept] = entries[i]
    kept += 1
  }

  entries.truncate(kept)
}

pub fn Bag.list(self) -> List<Entry> {
  claim every entry: Entry { result.count_of(entry) == @count_of(entry) }

  var entries = List<Entry>()
  for entry, count in @counts {
    invariant every other: Entry {
      entries.count_of(other) == if _rest.has(other) { 0 } else { @count_of(other) }
    }

    entries.grow_by(count, entry)
  }

  entries
}
