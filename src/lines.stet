// The lines that `batch` reads, and that `due`, `take` and `taken` print.
import io
import ./changes { Change }
import ./digits { non_digits, read_number, write_number }
import ./hold { Hold }
import ./reminder { Reminder, Time, format_time }

pub data BadLine { number: Int, problem: LogLine }

// The buffers are small because most commands are, and fresh memory costs more than a system call.
const buffer_size = 16 << 10

// Reading or writing a usual line may touch this many bytes.
const line_room = 96

// Passes on the change in each line of standard input.
pub fn read_batch(add: fn(Change)) {
  parse_batch((edit into) => read_input(edit into), add) catch BadLine(bad) {
    // Whoever is writing the rest mustn't meet a closed pipe.
    while io.read_stdin_chunk() is not none {}
    fail bad
  }
}

fn read_input(edit into: [u8]) -> Size {
  match Stdin.read_into(edit into) {
    :ok(count) => count
    :closed => 0
    :failed(reason) => fail io.Error { path: "standard input", reason }
    else => fail io.Error { path: "standard input", reason: :busy }
  }
}

// `read` fills the start of a buffer, and returns how many bytes it gave, or 0 at the end. The last
// line needs its newline too, since one that was cut short could name another reminder, or an
// earlier time.
fn parse_batch<E>(read_into: fn(edit [u8]) -> Size fails E, add: fn(Change)) {
  var buffer = List.filled(buffer_size, u8(0)), filled: Size = 0, lines_read = 0
  loop {
    if filled == buffer.size - line_room { buffer.grow_by(buffer.size, 0) }
    count = read_into(edit buffer[filled..buffer.size - line_room])
    if count == 0 { break }

    filled += count
    newline = buffer[filled - count..filled].find_last('\n') else continue
    end = filled - count + newline + 1
    lines_read = parse_lines(buffer, end, lines_read, add)
    buffer.copy_items(end, 0, filled - end)
    filled -= end
  }

  if filled > 0 {
    fail BadLine { number: lines_read + 1, problem: "expected a newline at the end" }
  }
}

// Reads the lines before `end`, and returns how many have now been read in all.
simd fn parse_lines(buffer: [u8], end: Size, lines_read: Int, add: fn(Change)) -> Int {
  require end + line_room <= buffer.size

  var at: Size = 0, number = lines_read
  while at < end {
    number += 1
    if parse_usual_line(buffer[at..at + line_room]) is some((change, length)) {
      add(change)
      at += length
    } else {
      (line, _) = buffer[at..end].cut('\n')
      change = parse_line(line) else fail BadLine { number, problem: problem_with(line) }
      add(change)
      at += line.size + 1
    }
  }

  number
}

fn parse_line(line: [u8]) -> Change? {
  match (try line.utf8()).words().list() {
    ["schedule", id, time] => :schedule(try parse_reminder(id, time))
    ["ack", id, time] => :acknowledge(try parse_reminder(id, time))
    ["cancel", id] => :cancel(try id.to_u64())
    ["next", id, time, new_time] =>
      :next(try parse_reminder(id, time), try reminder.parse_time(new_time))
    ["hold", id, time, tries, until] => :hold(Hold {
      review: try parse_reminder(id, time),
      tries: try tries.to_u64(),
      until: try reminder.parse_time(until),
    })
    else => none
  }
}

fn problem_with(malformed: [u8]) -> LogLine {
  match malformed.words().first() {
    some("next") => "expected next ID TIME NEW"
    some("hold") => "expected hold ID TIME TRY UNTIL"
    else => "expected schedule ID TIME, ack ID TIME, cancel ID, hold ID TIME TRY UNTIL or next ID TIME NEW"
  }
}

fn parse_reminder(id: Str, time: Str) -> Reminder? {
  Reminder { id: try id.to_u64(), due: try reminder.parse_time(time) }
}

// A quick `parse_line` for the first line of the text, which also returns its length. It only knows
// single spaces, and times that are in seconds or as `due` prints them.
inline fn parse_usual_line(text: [u8]) -> (Change, Size)? {
  require text.size == line_room

  if text.starts_with("schedule ") {
    (review, end) = try parse_usual_reminder(text, 9)
    (:schedule(review), try skip_line_ending(text, end))
  } else if text.starts_with("ack ") {
    (review, end) = try parse_usual_reminder(text, 4)
    (:acknowledge(review), try skip_line_ending(text, end))
  } else if text.starts_with("cancel ") {
    (id, length) = read_number(text[7..])
    if length == 0 { return none }
    (:cancel(id), try skip_line_ending(text, 7 + length))
  } else if text.starts_with("next ") {
    (review, review_end) = try parse_usual_reminder(text, 5)
    (new_time, end) = try parse_space_and_time(text, review_end)
    (:next(review, new_time), try skip_line_ending(text, end))
  } else if text.starts_with("hold ") {
    (review, review_end) = try parse_usual_reminder(text, 5)
    (tries, length) = read_number(text[review_end + 1..])
    if text[review_end] != ' ' or length == 0 { return none }
    (until, end) = try parse_space_and_time(text, review_end + 1 + length)
    (:hold(Hold { review, tries, until }), try skip_line_ending(text, end))
  } else {
    none
  }
}

inline fn skip_line_ending(text: [u8], at: Size) -> Size? {
  if text[at] == '\n' { at + 1 } else if text[at..].starts_with("\r\n") { at + 2 } else { none }
}

// Also returns where the reminder ends.
inline fn parse_usual_reminder(text: [u8], start: Size) -> (Reminder, Size)? {
  (id, id_length) = read_number(text[start..])
  if id_length == 0 { return none }

  (due, end) = try parse_space_and_time(text, start + id_length)
  (Reminder { id, due }, end)
}

inline fn parse_space_and_time(text: [u8], start: Size) -> (Time, Size)? {
  if text[start] != ' ' { return none }

  at = start + 1
  if text[at + 4] == '-' {
    return (try parse_utc(text[at..at + utc_size]), at + utc_size)
  }

  (seconds, length) = read_number(text[at..])
  if length == 0 { return none }
  (try Time.of(seconds), at + length)
}

const utc_pattern = "0000-00-00T00:00:00Z"
const utc_size = utc_pattern.size
const days_before_month: [u16; 13] = [0, 31, 59, 90, 120, 151, 181, 212, 243, 273, 304, 334, 365]

// Eight bytes of the pattern, with a mask of those that aren't digits.
data PatternWord { at: Size, bytes: u64, punctuation: u64 }

fn pattern_word(at: Size) -> PatternWord {
  bytes = utc_pattern.bytes.load_le64(at)
  PatternWord { at, bytes, punctuation: (non_digits(bytes ^ digits.ascii_zeros) >> 7) * 0xff }
}

const date_word = pattern_word(0)
const day_word = pattern_word(8)
const second_word = pattern_word(12)

// In each byte of the result is the number of two digits that begins there.
inline fn PatternWord.read_pairs(self, text: [u8]) -> u64? {
  values = text.load_le64(@at) ^ @bytes
  if non_digits(values) | (values & @punctuation) != 0 { return none }
  values * 10 + (values >> 8)
}

inline fn pair_at(pairs: u64, index: Int) -> u64 { (pairs >> (8 * index)) & 0xff }

inline fn parse_utc(text: [u8]) -> Time? {
  require text.size == utc_size

  date = try date_word.read_pairs(text)
  rest = try day_word.read_pairs(text)
  second = pair_at(try second_word.read_pairs(text), 5)
  (hour, minute) = (pair_at(rest, 3), pair_at(rest, 6))
  if hour > 23 or minute > 59 or second > 59 { return none }

  year = pair_at(date, 0) * 100 + pair_at(date, 2)
  days = try days_since_1970(year, pair_at(date, 5), pair_at(rest, 0))
  Time.of(days * 86_400 + hour * 3600 + minute * 60 + second)
}

// This leaves February 29 to the plain parser.
inline fn days_since_1970(year: u64, month: u64, day: u64) -> u64? {
  if year < 1970 or month < 1 or month > 12 or day < 1 { return none }
  day_of_year = u64(days_before_month[Int(month) - 1]) + day - 1
  if day_of_year >= u64(days_before_month[Int(month)]) { return none }

  februaries = year - u64(month <= 2)
  (year - 1970) * 365 + leap_years_through(februaries) - leap_years_through(1969) + day_of_year
}

inline fn leap_years_through(year: u64) -> u64 { year / 4 - year / 100 + year / 400 }

// Neighbors in a list mostly share a minute, so that minute's text is kept, as far as the seconds.
type TimeColumn { minute: Int = -60, minute_text: (u64, u64) = (0, 0) }

// Writes a space, the time and a newline. Returns where the newline is.
inline fn TimeColumn.write(edit self, edit line: [u8], at: Int, time: Time) -> Int {
  if not @minute <= time < @minute + 60 { @begin_minute(time / 60 * 60) }

  second = u64(time - @minute)
  line[at] = ' '
  line.store_le64(at + 1, @minute_text.0)
  line.store_le64(at + 9, @minute_text.1)
  line.store_le64(at + 17, end_of_line | ((second / 10) << 8) | ((second % 10) << 16))
  at + 1 + utc_size
}

const end_of_line = ":00Z\n".bytes.load_le64_padded()

fn TimeColumn.begin_minute(edit self, minute: Time) {
  text = format_time(minute)
  @minute = minute
  @minute_text = (text.bytes.load_le64(0), text.bytes.load_le64(8))
}

// Gathers the lines of a list.
pub type Printer {
  buffer: List<u8>,
  filled: Size = 0,
  due: TimeColumn = TimeColumn {},
  until: TimeColumn = TimeColumn {},
}

pub fn Printer.new() -> Printer { Printer { buffer: List.filled(buffer_size, u8(0)) } }

pub fn Printer.add<E>(edit self, review: Reminder, write: fn([u8]) fails E) {
  if @filled + line_room > @buffer.size { @flush(write) }

  edit line = @buffer[@filled..@filled + line_room]
  at = write_number(edit line, review.id)
  @filled += @due.write(edit line, at, review.due) + 1
}

pub fn Printer.add_hold<E>(edit self, held: Hold, shows_until: Bool, write: fn([u8]) fails E) {
  if @filled + line_room > @buffer.size { @flush(write) }

  edit line = @buffer[@filled..@filled + line_room]
  var at = write_number(edit line, held.review.id)
  at = @due.write(edit line, at, held.review.due)
  line[at] = ' '
  at += 1 + write_number(edit line[at + 1..], held.tries)
  if shows_until { at = @until.write(edit line, at, held.until) }
  line[at] = '\n'
  @filled += at + 1
}

pub fn Printer.flush<E>(edit self, write: fn([u8]) fails E) {
  write(@buffer[..@filled])
  @filled = 0
}
