// A batch of changes, packed tightly, and the order in which they're made.
import ./changes { Change }
import ./directory { id_of, key_of }
import ./hold { Hold }
import ./order { is_before }
import ./page { Entry, TimeOrNone, no_time }
import ./reminder { Reminder, Time }
import ./sorter { Sorter }

// One change, or an acknowledgement and the `schedule` for the same reminder that comes right after
// it. From the top, `details` has its position in its section, its flags, and the last time that it
// names. A `next` has the same flags as those two changes. With no flags it has a number in place
// of the time, which is 0 for a cancellation, and otherwise counts the holds in its block.
pub data Line { key: u64, details: u64 }

const time_mask: u64 = (1 << 38) - 1
const ack_flag: u64 = 1 << 38
const matched_flag: u64 = 1 << 39
const schedule_flag: u64 = 1 << 40
const all_flags = ack_flag | matched_flag | schedule_flag
const position_shift = 41
const changes_per_section = 1 << (64 - position_shift)

inline fn Line.flags(self) -> u64 { @details & all_flags }

inline fn Line.position(self) -> Size { Int(@details >> position_shift) }

pub inline fn Line.last_time(self) -> Time { Int(@details & time_mask) }

pub inline fn Line.has_matched_ack(self) -> Bool { @details & matched_flag != 0 }

inline fn Line.mark_matched(edit self) { @details |= matched_flag }

pub inline fn Line.only_schedules(self) -> Bool { @flags() == schedule_flag }

pub inline fn Line.schedules_after_match(self) -> Bool { @flags() == all_flags }

inline fn Line.hold_number(self) -> Size { Int(@details & time_mask) }

pub spec fn Line.cancels(self) -> Bool { @flags() == 0 and @hold_number() == 0 }

pub spec fn Line.holds(self) -> Bool { @flags() == 0 and @hold_number() > 0 }

pub spec fn Line.acknowledges(self) -> Bool { @details & ack_flag != 0 }

pub spec fn Line.schedules(self) -> Bool { @details & schedule_flag != 0 }

// What the line leaves a reminder's time as, if it was `time`.
pub spec fn Line.time_after(self, section: Section, time: Int, clock: Int) -> Int {
  named = Int(@details & time_mask)
  if section.condition_of(self) is some(due) and (due != time or time > clock) { return time }
  if @schedules() { return named }
  if @cancels() or (@acknowledges() and named == time and time <= clock) { no_time } else { time }
}

// A large batch's lines are grouped by the top byte of their keys, a block at a time.
const group_count = 256
const group_shift = 56

// A line that only schedules is never refused, so it needs no position. Nor does it need the byte
// that its group gives, so the top of its time goes there.
const short_line_size = 12

pub data HoldLine { wanted: Hold, is_matched: Bool = false }

// A block that only schedules has `short_lines`, and any other has `lines`. A line that both
// acknowledges and schedules has its first time in `ack_times`, at half its position in the block.
// But a `next` has it in `next_ack_times`, at its position, and that's what tells the two apart.
type Block {
  lines: List<Line> = [],
  ack_times: List<Time> = [],
  next_ack_times: List<TimeOrNone> = [],
  holds: List<HoldLine> = [],
  short_lines: List<u8> = [],
  group_ends: List<u32> = [],
}

fn Block.group(edit self, edit sorter: Sorter<Line>) {
  _ = sorter.group(edit @lines, group_count, line => Int(line.key >> group_shift))
  @group_ends = copy sorter.group_ends()
}

fn shorten(lines: [Line]) -> List<u8> {
  var short_lines = List.filled(lines.size * short_line_size, u8(0))
  for i, line in lines {
    edit short = short_lines.chunk(i, short_line_size)
    short.store_le64(0, (line.key <<% 8) | ((line.details & time_mask) >> 32))
    short.store_le32(8, u32.wrap(line.details))
  }

  short_lines
}

fn Block.copy_group(self, group: Size, edit into: List<Line>) {
  (start, end) = (Int(@group_ends.get(group - 1) else 0), Int(@group_ends[group]))
  if @short_lines.is_empty() { return into.extend(@lines[start..end]) }

  into.grow_by(end - start, Line { key: 0, details: 0 })
  for i, edit line in into.last_items(end - start) {
    short = @short_lines.chunk(start + i, short_line_size)
    line.key = (u64(group) << group_shift) | (short.load_le64(0) >> 8)
    line.details = schedule_flag | (u64(short[0]) << 32) | short.load_le32(8)
  }
}

type BlockBits = Int where 0 <= it <= 64 - position_shift

// A section has as many changes as a position can count.
pub type Section { first_position: Size, block_bits: BlockBits, blocks: List<Block> }

pub type Batch {
  block_size: Size,
  section_size: Size,
  pub readonly size: Size = 0,
  sections: List<Section> = [],
  newest: Block = Block {},
  newest_start: Size = 0,
  sorter: Sorter<Line> = Sorter.new<Line>(),
}

// A block fits in the processor's cache. Tests pass smaller sizes.
pub fn Batch.new(block_size: Size = 1 << 15, section_size: Size = changes_per_section) -> Batch {
  require block_size.is_power_of_two(), section_size.is_power_of_two()
  require block_size <= section_size <= changes_per_section

  Batch { block_size, section_size }
}

pub inline fn Batch.add(edit self, change: Change) {
  // The newest line says just what the change does, and isn't a match until the queue says so.
  claim @newest.lines.last() is some(line)
    and line.key == key_of(change.id())
    and not line.has_matched_ack()
    and match change {
      :cancel(_) => line.cancels()
      :hold(wanted) =>
        line.holds() and @newest.holds.get(line.hold_number() - 1) == (HoldLine { wanted })
      :acknowledge(review) => line.flags() == ack_flag and line.last_time() == review.due
      :schedule(review) => line.schedules() and line.last_time() == review.due
      :next(review, new_time) => line.flags() == ack_flag | schedule_flag
        and line.last_time() == new_time
        and @newest.next_ack_times.last() == review.due
    }

  if @size - @newest_start == @block_size { @end_block() }

  key = key_of(change.id())
  position = u64(@size & (@section_size - 1)) << position_shift
  edit lines = @newest.lines
  match change {
    :cancel(_) => lines.push(Line { key, details: position })
    :acknowledge(review) => lines.push(Line { key, details: position | ack_flag | u64(review.due) })
    :schedule(review) => {
      details = schedule_flag | u64(review.due)
      if edit lines.last() is some(last) and last.key == key and last.flags() == ack_flag {
        @newest.ack_times.grow_to((@size - 1 - @newest_start) / 2, 0)
        @newest.ack_times.push(last.last_time())
        last.details = (last.details & ~time_mask) | details
      } else {
        lines.push(Line { key, details: position | details })
      }
    }
    :next(review, new_time) => {
      lines.push(Line { key, details: position | ack_flag | schedule_flag | u64(new_time) })
      @newest.next_ack_times.grow_to(@size - @newest_start, no_time)
      @newest.next_ack_times.push(review.due)
    }
    :hold(wanted) => {
      @newest.holds.push(HoldLine { wanted })
      lines.push(Line { key, details: position | u32(@newest.holds.size) })
    }
  }

  @size += 1
}

// The newest block keeps its lists, and the section gets copies that have no room to spare.
fn Batch.end_block(edit self) {
  if @newest.lines.all(line => line.only_schedules()) {
    @newest.group(edit @sorter)
    @push_block(Block {
      short_lines: shorten(@newest.lines),
      group_ends: @newest.group_ends.take(),
    })
  } else {
    @push_block(copy @newest)
  }

  @newest.lines.clear()
  @newest.ack_times.clear()
  @newest.next_ack_times.clear()
  @newest.holds.clear()
}

fn Batch.push_block(edit self, take block: Block) {
  if @newest_start % @section_size == 0 {
    block_bits = @block_size.trailing_zeros()
    @sections.push(Section { first_position: @newest_start, block_bits, blocks: [] })
  }

  @sections[@newest_start / @section_size].blocks.push(block)
  @newest_start = @size
}

pub fn Batch.into_sections(take self) -> List<Section> {
  if @size > @newest_start { @push_block(replace(edit @newest, Block {})) }
  take @sections
}

inline fn Line.position_in_block(self, block_bits: BlockBits) -> Size {
  @position() & ((1 << block_bits) - 1)
}

inline fn Block.next_ack_time(self, line: Line, block_bits: BlockBits) -> Time? {
  Time.of(try @next_ack_times.get(line.position_in_block(block_bits)))
}

// The time that a reminder has to have for a `next` to move it. No other line has one.
spec fn Section.condition_of(self, line: Line) -> Time? {
  opaque

  claim result is none or (line.acknowledges() and line.schedules())

  if not (line.acknowledges() and line.schedules()) { return none }
  (try @blocks.get(line.position() >> @block_bits)).next_ack_time(line, @block_bits)
}

// Returns none unless the line is a `next`.
inline fn Section.next_ack_time(self, line: Line) -> Time? {
  claim result == @condition_of(line)

  if line.details & ack_flag == 0 or line.details & schedule_flag == 0 { return none }
  @blocks[line.position() >> @block_bits].next_ack_time(line, @block_bits)
}

inline fn Block.ack_time(self, line: Line, block_bits: BlockBits) -> Time {
  if line.details & schedule_flag == 0 { return line.last_time() }
  @next_ack_time(line, block_bits) else @ack_times[line.position_in_block(block_bits) / 2]
}

// The line has to have an acknowledgement.
pub fn Section.ack_time(self, line: Line) -> Time {
  @blocks[line.position() >> @block_bits].ack_time(line, @block_bits)
}

// The line has to be a hold.
pub fn Section.hold_line(self, line: Line) -> HoldLine {
  @blocks[line.position() >> @block_bits].holds[line.hold_number() - 1]
}

// The position in the batch of the line's first change, unless that's a `schedule`.
pub fn Section.position(self, line: Line) -> Size { @first_position + line.position() }

pub inline fn Section.each_change(self, line: Line, visit: fn(Change)) {
  id = id_of(line.key)
  if @next_ack_time(line) is some(due) {
    return visit(:next(Reminder { id, due }, line.last_time()))
  }

  if line.flags() == 0 {
    visit(if line.hold_number() == 0 { :cancel(id) } else { :hold(@hold_line(line).wanted) })
  }

  if line.details & ack_flag != 0 { visit(:acknowledge(Reminder { id, due: @ack_time(line) })) }
  if line.details & schedule_flag != 0 { visit(:schedule(Reminder { id, due: line.last_time() })) }
}

data HoldPlace { entry: Entry, block: u32, index: u32 }

// Asks about each hold, in the order of the due list and then of the lines, and marks those that
// match.
pub fn Section.match_holds<E>(edit self, matches: fn(Hold) -> Bool fails E) {
  var places = List<HoldPlace>()
  for number, block in @blocks {
    for index, line in block.holds {
      places.push(HoldPlace {
        entry: Entry.of(line.wanted.review),
        block: u32(number),
        index: u32(index),
      })
    }
  }

  places.sort_with((a, b) => is_before(a.entry, b.entry))
  for place in places {
    edit line = @blocks[place.block].holds[place.index]
    line.is_matched = matches(line.wanted)
  }
}

// Asks about each acknowledgement in the order of the lines, and marks those that match. So it has
// to come before `arrange_by_key`.
pub fn Section.match_acks<E>(edit self, matches: fn(Reminder) -> Bool fails E) {
  for edit block in @blocks {
    for i in 0..block.lines.size {
      line = block.lines[i]
      if line.details & ack_flag == 0 { continue }
      if matches(Reminder { id: id_of(line.key), due: block.ack_time(line, @block_bits) }) {
        block.lines[i].mark_matched()
      }
    }
  }
}

// Gets the lines ready for `each_range`. Short lines have been grouped already.
pub fn Section.arrange_by_key(edit self) {
  var sorter = Sorter.new<Line>()
  if @is_small() { return sort_lines(edit sorter, edit @blocks[0].lines, 0) }

  for edit block in @blocks {
    if block.short_lines.is_empty() { block.group(edit sorter) }
  }
}

fn Section.is_small(self) -> Bool { @blocks is [only] and only.short_lines.is_empty() }

// Passes on the lines a range of keys at a time, in order of key and then of position.
pub fn Section.each_range<E>(self, visit: fn([Line]) fails E) {
  if @is_small() { return visit(@blocks[0].lines) }

  range_bits = min(u64(@blocks.size).bit_width(), 64 - group_shift)
  var sorter = Sorter.new<Line>(), lines = List<Line>()
  for group in 0..group_count {
    for block in @blocks { block.copy_group(group, edit lines) }
    if (group + 1) % (group_count >> range_bits) != 0 { continue }

    sort_lines(edit sorter, edit lines, range_bits)
    visit(lines)
    lines.clear()
  }
}

// The lines' keys all begin with the same `shared_bits`.
simd fn sort_lines(edit sorter: Sorter<Line>, edit lines: List<Line>, shared_bits: Int) {
  sorter.sort(edit lines, line => line.key <<% shared_bits, (a, b) => a.key < b.key)
}
