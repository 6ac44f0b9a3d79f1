// A batch of changes, packed tightly, and the order in which they're made.
import ./batch_line { Line, group_bits, position_bits, short_line_size }
import ./changes { Change }
import ./directory { id_of, key_of }
import ./hold { Hold }
import ./order { is_before }
import ./page { Entry, no_time }
import ./reminder { Reminder, Time }
import ./sorter { Sorter }

const changes_per_section = 1 << position_bits

// A large batch's lines are put in groups, a block at a time.
const group_count = 1 << group_bits

pub data HoldLine { wanted: Hold, is_matched: Bool = false }

// A time for any of a block's positions. There can be millions, so each takes just five bytes.
type PackedTimes { bytes: List<u8> = [] }

const time_size = 5

// It writes a whole word, so the positions have to come in order.
inline fn PackedTimes.put(edit self, position: Size, time: Time) {
  claim @get(position) == time

  // To grow by just one time at each call would be slow.
  end = position * time_size + 8
  if @bytes.size < end { @bytes.grow_to(end.round_up(1024), 0) }
  @bytes.store_le64(position * time_size, u64(time))
}

inline fn PackedTimes.get(self, position: Size) -> Int? {
  Int((try @bytes.le64(position * time_size)) & 0xff_ffff_ffff)
}

// A block that only schedules has `short_lines`, and any other has `lines`. A line only has room
// for one time, so if it has two, the acknowledged one is in `ack_times`, at the line's position in
// the block.
type Block {
  lines: List<Line> = [],
  ack_times: PackedTimes = PackedTimes {},
  holds: List<HoldLine> = [],
  short_lines: List<u8> = [],
  group_ends: List<u32> = [],
}

fn Block.group(edit self, edit sorter: Sorter<Line>) {
  _ = sorter.group(edit @lines, group_count, line => line.group())
  @group_ends = copy sorter.group_ends()
}

fn shorten(lines: [Line]) -> List<u8> {
  var short_lines = List.filled(lines.size * short_line_size, u8(0))
  for i, line in lines { line.store_short(edit short_lines.chunk(i, short_line_size)) }
  short_lines
}

fn Block.copy_group(self, group: Size, edit into: List<Line>) {
  (start, end) = (Int(@group_ends.get(group - 1) else 0), Int(@group_ends[group]))
  if @short_lines.is_empty() { return into.extend(@lines[start..end]) }

  into.grow_by(end - start, Line(0, :cancel, 0))
  for i, edit line in into.last_items(end - start) {
    line = Line.load_short(group, @short_lines.chunk(start + i, short_line_size))
  }
}

type BlockBits = Int where 0 <= it <= position_bits

// A section has as many changes as a position can count.
pub type Section { first_position: Size, block_bits: BlockBits, blocks: List<Block> }

pub type Batch {
  block_size: Size,
  section_size: Size,
  pub readonly size: Size = 0,
  sections: List<Section> = [],
  newest: Block = Block {},
  newest_start: Size = 0,
  sorter: Sorter<Line> = Sorter.new<Line>(),
}

// A block fits in the processor's cache. Tests pass smaller sizes.
pub fn Batch.new(block_size: Size = 1 << 15, section_size: Size = changes_per_section) -> Batch {
  require block_size.is_power_of_two(), section_size.is_power_of_two()
  require block_size <= section_size <= changes_per_section

  Batch { block_size, section_size }
}

pub inline fn Batch.add(edit self, change: Change) {
  // The newest line says just what the change does, and isn't a match until the queue says so.
  claim @newest.lines.last() is some(line)
    and line.key == key_of(change.id())
    and not line.has_matched_ack()
    and match change {
      :cancel(_) => line.kind() is :cancel
      :hold(wanted) =>
        line.kind() is :hold and @newest.holds.get(line.hold_index()) == (HoldLine { wanted })
      :acknowledge(review) => line.kind() is :ack and line.last_time() == review.due
      :schedule(review) =>
        line.kind() is :schedule | :ack_then_schedule and line.last_time() == review.due
      :next(review, new_time) => line.kind() is :next
        and line.last_time() == new_time
        and @newest.ack_times.get(@size - 1 - @newest_start) == review.due
    }

  if @size - @newest_start == @block_size { @end_block() }

  key = key_of(change.id())
  position = @size & (@section_size - 1)
  edit lines = @newest.lines
  match change {
    :cancel(_) => lines.push(Line(key, :cancel, position))
    :acknowledge(review) => lines.push(Line(key, :ack, position, review.due))
    :schedule(review) => {
      if edit lines.last() is some(last) and last.key == key and last.kind() is :ack {
        @newest.ack_times.put(@size - 1 - @newest_start, last.last_time())
        last = Line(key, :ack_then_schedule, last.position(), review.due)
      } else {
        lines.push(Line(key, :schedule, position, review.due))
      }
    }
    :next(review, new_time) => {
      @newest.ack_times.put(@size - @newest_start, review.due)
      lines.push(Line(key, :next, position, new_time))
    }
    :hold(wanted) => {
      lines.push(Line(key, :hold, position, u32(@newest.holds.size)))
      @newest.holds.push(HoldLine { wanted })
    }
  }

  @size += 1
}

// The newest block keeps its lists, and the section gets copies that have no room to spare.
fn Batch.end_block(edit self) {
  if @newest.lines.all(line => line.kind() is :schedule) {
    @newest.group(edit @sorter)
    @push_block(Block {
      short_lines: shorten(@newest.lines),
      group_ends: @newest.group_ends.take(),
    })
  } else {
    @push_block(copy @newest)
  }

  @newest.lines.clear()
  @newest.ack_times.bytes.clear()
  @newest.holds.clear()
}

fn Batch.push_block(edit self, take block: Block) {
  if @newest_start % @section_size == 0 {
    block_bits = @block_size.trailing_zeros()
    @sections.push(Section { first_position: @newest_start, block_bits, blocks: [] })
  }

  @sections[@newest_start / @section_size].blocks.push(block)
  @newest_start = @size
}

pub fn Batch.into_sections(take self) -> List<Section> {
  if @size > @newest_start { @push_block(replace(edit @newest, Block {})) }
  take @sections
}

inline fn position_in_block(line: Line, block_bits: BlockBits) -> Size {
  line.position() & ((1 << block_bits) - 1)
}

inline fn Block.ack_time(self, line: Line, block_bits: BlockBits) -> Time {
  if not line.has_two_times() { return line.last_time() }
  @ack_times.get(position_in_block(line, block_bits)) else panic("the line has two times")
}

// The line has to have an acknowledgement.
pub fn Section.ack_time(self, line: Line) -> Time {
  claim @condition_of(line) == if line.kind() is :next { some(Int(result)) } else { none }

  @blocks[line.position() >> @block_bits].ack_time(line, @block_bits)
}

// The line has to be a hold.
pub fn Section.hold_line(self, line: Line) -> HoldLine {
  @blocks[line.position() >> @block_bits].holds[line.hold_index()]
}

// The position in the batch of the line's first change, unless that's a `schedule`.
pub fn Section.position(self, line: Line) -> Size { @first_position + line.position() }

pub inline fn Section.each_change(self, line: Line, visit: fn(Change)) {
  id = id_of(line.key)
  match line.kind() {
    :cancel => visit(:cancel(id))
    :hold => visit(:hold(@hold_line(line).wanted))
    :schedule => visit(:schedule(Reminder { id, due: line.last_time() }))
    :ack => visit(:acknowledge(Reminder { id, due: @ack_time(line) }))
    :ack_then_schedule => {
      visit(:acknowledge(Reminder { id, due: @ack_time(line) }))
      visit(:schedule(Reminder { id, due: line.last_time() }))
    }
    :next => visit(:next(Reminder { id, due: @ack_time(line) }, line.last_time()))
  }
}

// What the line leaves a reminder's time as, if it was `time`.
pub spec fn Section.time_after(self, line: Line, time: Int, clock: Int) -> Int {
  named = line.named_time()
  if @condition_of(line) is some(due) and (due != time or time > clock) { return time }
  if line.schedules() { return named }
  if line.kind() is :cancel or (line.acknowledges() and named == time and time <= clock) {
    no_time
  } else {
    time
  }
}

// The time that a reminder has to have for a `next` to move it. No other line has one.
spec fn Section.condition_of(self, line: Line) -> Int? {
  opaque

  claim result is none or line.kind() is :next

  if line.kind() is not :next { return none }
  block = try @blocks.get(line.position() >> @block_bits)
  block.ack_times.get(position_in_block(line, @block_bits))
}

data HoldPlace { entry: Entry, block: u32, index: u32 }

// Asks about each hold, in the order of the due list and then of the lines, and marks those that
// match.
pub fn Section.match_holds<E>(edit self, matches: fn(Hold) -> Bool fails E) {
  var places = List<HoldPlace>()
  for number, block in @blocks {
    for index, line in block.holds {
      places.push(HoldPlace {
        entry: Entry.of(line.wanted.review),
        block: u32(number),
        index: u32(index),
      })
    }
  }

  places.sort_with((a, b) => is_before(a.entry, b.entry))
  for place in places {
    edit line = @blocks[place.block].holds[place.index]
    line.is_matched = matches(line.wanted)
  }
}

// Asks about each acknowledgement in the order of the lines, and marks those that match. So it has
// to come before `arrange_by_key`.
pub fn Section.match_acks<E>(edit self, matches: fn(Reminder) -> Bool fails E) {
  for edit block in @blocks {
    for i in 0..block.lines.size {
      line = block.lines[i]
      if not line.has_ack() { continue }
      if matches(Reminder { id: id_of(line.key), due: block.ack_time(line, @block_bits) }) {
        block.lines[i].mark_matched()
      }
    }
  }
}

// Gets the lines ready for `each_range`. Short lines have been grouped already.
pub fn Section.arrange_by_key(edit self) {
  var sorter = Sorter.new<Line>()
  if @is_small() { return sort_lines(edit sorter, edit @blocks[0].lines, 0) }

  for edit block in @blocks {
    if block.short_lines.is_empty() { block.group(edit sorter) }
  }
}

fn Section.is_small(self) -> Bool { @blocks is [only] and only.short_lines.is_empty() }

// Passes on the lines a range of keys at a time, in order of key and then of position.
pub simd fn Section.each_range<E>(self, visit: fn([Line]) fails E) {
  if @is_small() { return visit(@blocks[0].lines) }

  range_bits = min(u64(@blocks.size).bit_width(), group_bits)
  var sorter = Sorter.new<Line>(), lines = List<Line>()
  for group in 0..group_count {
    for block in @blocks { block.copy_group(group, edit lines) }
    if (group + 1) % (group_count >> range_bits) != 0 { continue }

    sort_lines(edit sorter, edit lines, range_bits)
    visit(lines)
    lines.clear()
  }
}

// The lines' keys all begin with the same `shared_bits`.
simd fn sort_lines(edit sorter: Sorter<Line>, edit lines: List<Line>, shared_bits: Int) {
  sorter.sort(edit lines, line => line.key <<% shared_bits, (a, b) => a.key < b.key)
}
