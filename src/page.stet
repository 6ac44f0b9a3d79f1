// The kinds of page, and their bytes.
//
// A page is a byte for its kind, a link to other pages, and then cells. Each `encode` returns the
// size that it has used, and each `decode` returns none if the bytes aren't a page of its kind.
import ./damage { mix }
import ./hold { Hold }
import ./journal { PageNumber, payload_size }
import ./reminder { Reminder, Time, max_time }

const heading_size = 9
const entry_size = 13
const hold_size = 2 * entry_size
const child_size = entry_size + 4
const hold_child_size = child_size + 9
const extent_size = 8

pub const max_entries = (payload_size - heading_size) / entry_size
pub const max_children = (payload_size - heading_size) / child_size

// This goes for the leaves and the branches of a tree of holds.
const max_holds = (payload_size - heading_size) / max(hold_size, hold_child_size)

// The directory gives this as the time of a reminder that was removed.
pub const no_time = max_time + 1

pub type TimeOrNone = Int where 0 <= it <= no_time

pub data Entry { id: u64, due: TimeOrNone }

pub fn Entry.of(review: Reminder) -> Entry { Entry { id: review.id, due: review.due } }

// What the leaves of a tree can hold. Cells are in the order of their entries.
pub trait Cell: Plain + Equal {
  const max_per_leaf: Size

  entry(self) -> Entry
  summarize(cells: [Self]) -> Summary?
  encode_leaf(edit payload: [u8], cells: [Self]) -> Size
  decode_leaf(payload: [u8], edit cells: List<Self>) -> Extent?
}

pub spec fn entries_of<T: Cell>(cells: [T]) -> [Entry] { cells.map(cell => cell.entry()) }

pub Entry is Cell {
  max_per_leaf = max_entries

  fn entry(self) -> Entry { self }
  fn summarize(_cells: [Entry]) -> Summary? { none }

  fn encode_leaf(edit payload: [u8], cells: [Entry]) -> Size {
    encode_entries(edit payload, :leaf, Extent {}, cells)
  }

  fn decode_leaf(payload: [u8], edit cells: List<Entry>) -> Extent? {
    decode_entries(payload, :leaf, edit cells)
  }
}

pub Hold is Cell {
  max_per_leaf = max_holds

  fn entry(self) -> Entry { Entry.of(@review) }
  fn summarize(cells: [Hold]) -> Summary? { join_summaries(cells, cell => Summary.of(cell)) }
  fn encode_leaf(edit payload: [u8], cells: [Hold]) -> Size { encode_holds(edit payload, cells) }
  fn decode_leaf(payload: [u8], edit cells: List<Hold>) -> Extent? {
    decode_holds(payload, edit cells)
  }
}

// What a link says about all the holds below it. `first_end` lets a search skip them while they're
// all held. Nothing else has a copy of them, so `checksum` is what shows that a page is out of
// date.
pub data Summary { first_end: Time, checksum: u32 }

fn Summary.of(held: Hold) -> Summary {
  claim every clock: Time { (clock < result.first_end) == held.is_held(clock) }

  of_review = mix(mix(held.review.id) +% u64(held.review.due))
  Summary {
    first_end: held.until,
    checksum: u32.wrap(mix(mix(of_review +% held.tries) +% u64(held.until))),
  }
}

// Returns none unless every part has a summary.
pub inline fn join_summaries<T>(parts: [T], summary_of: fn(T) -> Summary?) -> Summary? {
  // A search that skips these parts never misses a hold that has ended.
  claim if result is some(whole) {
    every part in parts {
      summary_of(part) is some(own) and whole.first_end <= own.first_end
    }
  }

  var joined = Summary { first_end: max_time, checksum: 0 }
  for part in parts {
    summary = try summary_of(part)
    joined.first_end = min(joined.first_end, summary.first_end)
    joined.checksum +%= summary.checksum
  }

  joined
}

// The earliest time and the latest.
pub fn time_range(entries: [Entry]) -> (TimeOrNone, TimeOrNone) {
  var earliest: TimeOrNone = no_time, latest: TimeOrNone = 0
  for entry in entries {
    earliest = min(earliest, entry.due)
    latest = max(latest, entry.due)
  }

  (earliest, latest)
}

// `count` pages that are next to each other in the file.
pub data Extent { first: PageNumber = 0, count: u32 = 0 }

pub fn Extent.end(self) -> PageNumber { @first + @count }

// A subtree, and the first entry in it. Only a tree of holds has summaries.
pub data Child { low: Entry, page: PageNumber, summary: Summary? = none }

pub data FreePage { extents: List<Extent>, next: PageNumber? }

pub table Kind | letter: u8 {
  link         | 'C'
  leaf         | 'L'
  branch       | 'B'
  free         | 'F'
  hold_leaf    | 'H'
  hold_branch  | 'S'
}

spec fn holds_entry(cells: [u8], at: Int, entry: Entry) -> Bool {
  0 <= at <= cells.size - entry_size
    and little_endian(cells[at..at + 5]) == entry.due
    and little_endian(cells[at + 5..at + entry_size]) == entry.id
}

spec fn holds_entries(payload: [u8], kind: Kind, link: Extent, entries: [Entry]) -> Bool {
  payload.size == heading_size + entries.size * entry_size
    and payload[0] == kind.letter
    and little_endian(payload[1..5]) == link.first
    and little_endian(payload[5..9]) == link.count
    and every i, entry in entries { holds_entry(payload[heading_size..], i * entry_size, entry) }
}

pub fn encode_entries(edit payload: [u8], kind: Kind, link: Extent, entries: [Entry]) -> Size {
  claim result <= payload.size and holds_entries(payload[..result], kind, link, entries)

  encode_heading(edit payload, kind, link)
  edit cells = payload[heading_size..heading_size + entries.size * entry_size]
  for i, entry in entries { store_entry(edit cells, i * entry_size, entry) }
  heading_size + entries.size * entry_size
}

// Adds the page's entries to the list, and returns its link.
pub fn decode_entries(payload: [u8], kind: Kind, edit entries: List<Entry>) -> Extent? {
  claim (old entries).is_prefix_of(entries)

  // It reads back just what `encode_entries` wrote.
  claim every link: Extent {
    every written: List<Entry> {
      if holds_entries(payload, kind, link, written) {
        result == link and entries == old entries + written
      }
    }
  }

  cells = try cells_of(payload, kind, entry_size)
  (start, count) = (entries.size, cells.size / entry_size)
  entries.grow_by(count, Entry { id: 0, due: 0 })
  edit added = entries[start..start + count]
  for i in 0..count { added[i] = try load_entry(cells, i * entry_size) }
  load_extent(payload, 1)
}

// A hold's count and end are packed like a second entry.
fn encode_holds(edit payload: [u8], holds: [Hold]) -> Size {
  encode_heading(edit payload, :hold_leaf, Extent {})
  for i, held in holds {
    at = heading_size + i * hold_size
    store_entry(edit payload, at, Entry.of(held.review))
    store_entry(edit payload, at + entry_size, Entry { id: held.tries, due: held.until })
  }

  heading_size + holds.size * hold_size
}

fn decode_holds(payload: [u8], edit holds: List<Hold>) -> Extent? {
  cells = try cells_of(payload, :hold_leaf, hold_size)
  for cell in cells.chunks(hold_size) {
    (entry, rest) = (try load_entry(cell, 0), try load_entry(cell, entry_size))
    review = Reminder { id: entry.id, due: try Time.of(entry.due) }
    holds.push(Hold { review, tries: rest.id, until: try Time.of(rest.due) })
  }

  load_extent(payload, 1)
}

fn branch_layout(has_summaries: Bool) -> (Kind, Size) {
  if has_summaries { (:hold_branch, hold_child_size) } else { (:branch, child_size) }
}

pub fn encode_branch(edit payload: [u8], children: [Child]) -> Size {
  (kind, cell_size) = branch_layout(children[0].summary is not none)
  encode_heading(edit payload, kind, Extent {})
  for i, child in children {
    at = heading_size + i * cell_size
    store_entry(edit payload, at, child.low)
    payload.store_le32(at + entry_size, child.page)
    if child.summary is some(summary) { store_summary(edit payload, at + child_size, summary) }
  }

  heading_size + children.size * cell_size
}

pub fn decode_branch(payload: [u8]) -> List<Child>? {
  (kind, cell_size) = branch_layout(payload.first() == Kind.hold_branch.letter)
  cells = try cells_of(payload, kind, cell_size)
  var children = List<Child>()
  children.reserve(cells.size / cell_size)
  for cell in cells.chunks(cell_size) {
    var child = Child { low: try load_entry(cell, 0), page: cell.load_le32(entry_size) }
    if kind is :hold_branch { child.summary = try load_summary(cell, child_size) }
    children.push(child)
  }

  if children.is_empty() { none } else { children }
}

pub fn encode_free(edit payload: [u8], contents: FreePage) -> Size {
  link = if contents.next is some(first) { Extent { first, count: 1 } } else { Extent {} }
  encode_heading(edit payload, :free, link)
  for i, extent in contents.extents {
    store_extent(edit payload, heading_size + i * extent_size, extent)
  }

  heading_size + contents.extents.size * extent_size
}

pub fn decode_free(payload: [u8]) -> FreePage? {
  cells = try cells_of(payload, :free, extent_size)
  link = load_extent(payload, 1)
  FreePage {
    extents: cells.chunks(extent_size).map(cell => load_extent(cell, 0)),
    next: if link.count > 0 { link.first } else { none },
  }
}

fn encode_heading(edit payload: [u8], kind: Kind, link: Extent) {
  payload[0] = kind.letter
  store_extent(edit payload, 1, link)
}

inline fn cells_of(payload: [u8], kind: Kind, cell_size: Size) -> [u8]? {
  cells = try payload.slice(heading_size, payload.size)
  if payload[0] == kind.letter and cells.size % cell_size == 0 { cells } else { none }
}

// The time takes five bytes, and the id overwrites the rest of its word.
inline fn store_entry(edit payload: [u8], at: Int, entry: Entry) {
  claim holds_entry(payload, at, entry) and payload[..at] == (old payload)[..at]

  payload.store_le64(at, u64(entry.due))
  payload.store_le64(at + 5, entry.id)
}

inline fn load_entry(payload: [u8], at: Int) -> Entry? {
  claim every entry: Entry {
    if holds_entry(payload, at, entry) { result == entry }
  }

  due = try TimeOrNone.of(payload.load_le64(at) & 0xff_ffff_ffff)
  Entry { id: payload.load_le64(at + 5), due }
}

fn store_summary(edit payload: [u8], at: Int, summary: Summary) {
  payload.store_le64(at, u64(summary.first_end))
  payload.store_le32(at + 5, summary.checksum)
}

fn load_summary(payload: [u8], at: Int) -> Summary? {
  first_end = try Time.of(payload.load_le64(at) & 0xff_ffff_ffff)
  Summary { first_end, checksum: payload.load_le32(at + 5) }
}

fn store_extent(edit payload: [u8], at: Int, extent: Extent) {
  payload.store_le32(at, extent.first)
  payload.store_le32(at + 4, extent.count)
}

fn load_extent(payload: [u8], at: Int) -> Extent {
  Extent { first: payload.load_le32(at), count: payload.load_le32(at + 4) }
}
