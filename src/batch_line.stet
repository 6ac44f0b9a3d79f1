// One line of a batch, packed in two words. No other module knows its bits.
import ./reminder { Time }

// An `ack_then_schedule` is an `ack` and the `schedule` for the same reminder that comes right
// after it. Unlike a `next`, it schedules even if the acknowledgement is refused.
pub table Kind      | code: u64 {
  cancel            | 0b0000
  hold              | 0b0001
  schedule          | 0b0010
  ack               | 0b0100
  ack_then_schedule | 0b1000
  next              | 0b1100
}

// From the top, `details` has the line's position in its section, its kind's code and a value.
// There's no bit to spare, so some codes end in zeros that have another use: the last one is the
// top bit of a time, and the one before it is set when an acknowledgement is matched.
pub type Line { pub readonly key: u64, details: u64 }

pub const position_bits = 23
const position_shift = 64 - position_bits
const code_shift = position_shift - 4
const matched_bit: u64 = 0b0010 << code_shift
const time_mask = matched_bit - 1
const index_mask = time_mask >> 1

// The value is the last time that the line names. A hold has its index among its block's holds
// instead, and a cancel has none.
pub inline fn Line.new(key: u64, kind: Kind, position: Size, value: Size = 0) -> Line {
  claim result.key == key
  claim if kind is :cancel | :hold {
    if value <= index_mask { result.kind() == kind and result.hold_index() == value }
  } else if value <= reminder.max_time {
    result.kind() == kind and result.named_time() == value and not result.has_matched_ack()
  }

  Line { key, details: (u64(position) << position_shift) | (kind.code << code_shift) | u64(value) }
}

inline fn Line.code(self) -> u64 { (@details >> code_shift) & 0b1111 }

pub inline fn Line.kind(self) -> Kind {
  match @code() {
    0b0000 => :cancel
    0b0001 => :hold
    0b0010..=0b0011 => :schedule
    0b0100..=0b0111 => :ack
    0b1000..=0b1011 => :ack_then_schedule
    else => :next
  }
}

pub inline fn Line.position(self) -> Size { Int(@details >> position_shift) }

pub inline fn Line.last_time(self) -> Time { Int(@details & time_mask) }

pub inline fn Line.hold_index(self) -> Size { Int(@details & index_mask) }

pub inline fn Line.has_ack(self) -> Bool {
  claim result == @acknowledges()

  @code() >= Kind.ack.code
}

pub inline fn Line.has_two_times(self) -> Bool {
  claim result == (@acknowledges() and @schedules())

  @code() >= Kind.ack_then_schedule.code
}

pub inline fn Line.has_matched_ack(self) -> Bool { @has_ack() and @details & matched_bit != 0 }

pub inline fn Line.mark_matched(edit self) {
  proved require @acknowledges()

  @details |= matched_bit
}

pub inline fn Line.schedules_after_match(self) -> Bool {
  @has_two_times() and @details & matched_bit != 0
}

pub spec fn Line.acknowledges(self) -> Bool { @kind() is :ack | :ack_then_schedule | :next }

pub spec fn Line.schedules(self) -> Bool { @kind() is :schedule | :ack_then_schedule | :next }

pub spec fn Line.named_time(self) -> Int { Int(@details & time_mask) }

// A large batch's lines are grouped by the top byte of their keys.
pub const group_bits = 8
const group_shift = 64 - group_bits

pub inline fn Line.group(self) -> Size { Int(@key >> group_shift) }

// A `schedule` has a short form. It's never refused, so it needs no position. Nor does it need the
// byte that its group gives, so the top of its time goes there.
pub const short_line_size = 12

pub inline fn Line.store_short(self, edit short: [u8]) {
  short.store_le64(0, (@key <<% group_bits) | ((@details & time_mask) >> 32))
  short.store_le32(8, u32.wrap(@details))
}

pub inline fn Line.load_short(group: Size, short: [u8]) -> Line {
  key = (u64(group) << group_shift) | (short.load_le64(0) >> group_bits)
  Line(key, :schedule, 0, Int((u64(short[0]) << 32) | short.load_le32(8)))
}
