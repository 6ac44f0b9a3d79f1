// A batch of changes, packed into 16 bytes each, and the order in which they're made.
import ./changes { Change }
import ./directory { id_of, key_of }
import ./reminder { Reminder, Time }
import ./sorter { Sorter }

// From the top, `details` has the line's position in its section, its kind, and its time.
pub data Line { key: u64, details: u64 }

const time_bits = 38
const position_shift = time_bits + 2
const lines_per_section = 1 << (64 - position_shift)

const schedule_kind: u64 = 0
const cancel_kind: u64 = 1
const ack_kind: u64 = 2
const matched_ack_kind: u64 = 3

inline fn Line.of(change: Change, position: Size) -> Line {
  (kind, due) = match change {
    :schedule(review) => (schedule_kind, u64(review.due))
    :acknowledge(review) => (ack_kind, u64(review.due))
    :cancel(_) => (cancel_kind, u64(0))
  }

  details = (u64(position) << position_shift) | (kind << time_bits) | due
  Line { key: key_of(change.id()), details }
}

inline fn Line.kind(self) -> u64 { (@details >> time_bits) & 3 }

pub inline fn Line.position(self) -> Size { Int(@details >> position_shift) }

pub inline fn Line.reminder(self) -> Reminder {
  Reminder { id: id_of(@key), due: Int(@details & ((1 << time_bits) - 1)) }
}

pub inline fn Line.is_matched_ack(self) -> Bool { @kind() == matched_ack_kind }

pub inline fn Line.change(self) -> Change {
  if @kind() == schedule_kind { return :schedule(@reminder()) }
  if @kind() == cancel_kind { :cancel(id_of(@key)) } else { :acknowledge(@reminder()) }
}

// A section has as many lines as a position can count. They're kept in blocks that fit in the
// processor's cache.
pub type Section { pub readonly first_position: Size, blocks: List<List<Line>> }

pub type Batch {
  block_size: Size,
  section_size: Size,
  pub readonly size: Size = 0,
  sections: List<Section> = [],
  newest: List<Line> = [],
}

// Tests pass small sizes, which have to be powers of two.
pub fn Batch.new(block_size: Size = 1 << 15, section_size: Size = lines_per_section) -> Batch {
  require block_size.is_power_of_two(), section_size.is_power_of_two()
  require block_size <= section_size <= lines_per_section

  Batch { block_size, section_size }
}

pub inline fn Batch.add(edit self, change: Change) {
  if @newest.size == @block_size {
    @end_block()
    @newest.reserve_exact(@block_size)
  }

  @newest.push(Line.of(change, @size & (@section_size - 1)))
  @size += 1
}

fn Batch.end_block(edit self) {
  first_position = @size - @newest.size
  if first_position % @section_size == 0 { @sections.push(Section { first_position, blocks: [] }) }

  @sections[first_position / @section_size].blocks.push(@newest.take())
}

pub fn Batch.into_sections(take self) -> List<Section> {
  if not @newest.is_empty() { @end_block() }
  take @sections
}

// Asks about each acknowledgement in turn, and marks those that match.
pub fn Section.match_acks<E>(edit self, matches: fn(Reminder) -> Bool fails E) {
  for edit block in @blocks {
    for edit line in block {
      if line.kind() == ack_kind and matches(line.reminder()) {
        line.details |= matched_ack_kind << time_bits
      }
    }
  }
}

const max_range_bits = 8

// Passes on the lines a range of keys at a time, in order of key and then of position.
pub fn Section.each_range<E>(take self, visit: fn([Line]) fails E) {
  var sorter = Sorter.new<Line>()
  if @blocks.size == 1 {
    sort_lines(edit sorter, edit @blocks[0], 0)
    return visit(@blocks[0])
  }

  bits = min(u64(@blocks.size).bit_width(), max_range_bits)
  var ends = List<List<u32>>()
  for edit block in @blocks {
    _ = sorter.group(edit block, 1 << bits, line => Int(line.key >> (64 - bits)))
    ends.push(copy sorter.group_ends())
  }

  var lines = List<Line>()
  for range in 0..1 << bits {
    lines.clear()
    for i, block in @blocks {
      start = if range == 0 { 0 } else { ends[i][range - 1] }
      lines.extend(block[start..ends[i][range]])
    }

    sort_lines(edit sorter, edit lines, bits)
    visit(lines)
  }
}

// The lines' keys all begin with the same `shared_bits`.
fn sort_lines(edit sorter: Sorter<Line>, edit lines: List<Line>, shared_bits: Int) {
  sorter.sort(edit lines, line => line.key <<% shared_bits, (a, b) => a.key < b.key)
}
