fn encoded(encode: fn(edit [u8]) -> Size) -> List<u8> {
  var payload = List.filled(payload_size, u8(0xff))
  size = encode(edit payload)
  copy payload[..size]
}

fn expect_entries_read_back(link: Extent, entries: [Entry]) {
  payload = encoded((edit into) => encode_entries(edit into, :link, link, entries))
  var found: List<Entry> = [Entry { id: 1, due: 2 }]
  expect decode_entries(payload, :link, edit found) == link
  expect found[0] == Entry { id: 1, due: 2 } and found[1..] == entries
}

fn expect_branch_reads_back(children: List<Child>) {
  expect decode_branch(encoded((edit into) => encode_branch(edit into, children))) == children
}

test "a page of entries reads back" (link: Extent, entries: List<Entry>) {
  expect_entries_read_back(link, entries.first_items(max_entries))
}

test "a branch reads back" (children: List<Child>) {
  plain = children.map(child => Child { ..child, summary: none })
  if 0 < children.size <= max_children { expect_branch_reads_back(plain) }
}

test "a branch with summaries reads back" (children: List<(Child, Summary)>) {
  summarized = children.map(((child, summary)) => Child { ..child, summary })
  if 0 < children.size <= max_holds { expect_branch_reads_back(summarized) }
}

fn expect_holds_read_back(holds: [Hold]) {
  var found = List<Hold>()
  expect decode_holds(encoded((edit into) => encode_holds(edit into, holds)), edit found)
    is not none
  expect found == holds
}

test "a page of holds reads back" (holds: List<Hold>) {
  expect_holds_read_back(holds.first_items(max_holds))
}

test "a page of free extents reads back" (contents: FreePage) {
  if contents.extents.size > max_entries { return }
  expect decode_free(encoded((edit into) => encode_free(edit into, contents))) == contents
}

test "a full page fits" {
  entry = Entry { id: u64.max_value(), due: no_time }
  expect_entries_read_back(Extent {}, List.filled(max_entries, entry))
  expect_branch_reads_back(List.filled(max_children, Child { low: entry, page: u32.max_value() }))

  held = Hold {
    review: Reminder { id: entry.id, due: max_time },
    tries: u64.max_value(),
    until: max_time,
  }

  expect_holds_read_back(List.filled(max_holds, held))
  expect_branch_reads_back(List.filled(max_holds, Child {
    low: entry,
    page: 1,
    summary: Summary.of(held),
  }))
}

test "bytes that aren't a page of the right kind are refused" {
  link = "\0".repeat(8)
  var entries = List<Entry>()
  payload = each("", "X{link}", "C{link}", "L{link}part", "L{link}" + "z".repeat(entry_size))
  expect decode_entries(payload, :leaf, edit entries) is none
  expect decode_branch("B{link}") is none
}
