import random
import ./reminder { max_time }

fn plain_parse_batch(input: [u8]) -> List<Change> {
  var batch = List<Change>(), unread = input
  while not unread.is_empty() {
    number = batch.size + 1
    (line, some(rest)) = unread.cut('\n')
      else fail BadLine { number, problem: "expected a newline at the end" }
    change = parse_line(line) else fail BadLine { number, problem: problem_with(line) }
    batch.push(change)
    unread = rest
  }

  batch
}

fn parse_in_pieces(input: [u8], piece_size: Size) -> List<Change> {
  var batch = List<Change>(), at: Size = 0
  parse_batch(
    (edit into) => {
      piece = input[at..].first_items(min(piece_size, into.size))
      into[..piece.size].copy_from(piece)
      at += piece.size
      piece.size
    },
    change => batch.push(change),
  )

  batch
}

type Outcome = parsed(List<Change>) | refused(line: Int, problem: Text)

fn outcome(parse: fn() -> List<Change> fails BadLine) -> Outcome {
  Outcome.parsed(parse()) catch bad { :refused(bad.number, bad.problem.unquoted()) }
}

fn expect_plain_parse(input: [u8], piece_size: Size = buffer_size) {
  expect outcome(() => parse_in_pieces(input, piece_size))
    == outcome(() => plain_parse_batch(input))
}

fn random_review(edit rng: random.Rng) -> Reminder {
  id = (u64(rng.below(1 << 50)) *% 0x9e37_79b9_7f4a_7c15) >> [0, rng.below(64)][rng.below(2)]
  Reminder { id, due: rng.below(max_time + 1) >> [0, 7, rng.below(38)][rng.below(3)] }
}

fn random_spelling(edit rng: random.Rng, time: Time) -> Text {
  if rng.below(2) == 0 { "{time}" } else { format_time(time) }
}

fn random_line(edit rng: random.Rng) -> Text {
  review = random_review(edit rng)
  time = random_spelling(edit rng, review.due)
  other = random_review(edit rng)
  other_time = random_spelling(edit rng, other.due)
  ending = ["\n", "\n", "\r\n", " \n"][rng.below(4)]
  match rng.below(5) {
    0 => "schedule {review.id} {time}{ending}"
    1 => "ack {review.id} {time}{ending}"
    2 => "next {review.id} {time} {other_time}{ending}"
    3 => "hold {review.id} {time} {other.id} {other_time}{ending}"
    else => "cancel {review.id}{ending}"
  }
}

test "a batch is read as the plain parser reads it, however it arrives" (seed: u64) {
  var rng = random.new(seed), input = List<u8>()
  for _ in 0..30 { input.extend(random_line(edit rng)) }
  expect_plain_parse(input, 1 + rng.below(200))
  expect_plain_parse(input[..rng.below(input.size)], 1 + rng.below(200))
}

test "a line with any one byte wrong or missing is read as the plain parser reads it" {
  line = each(
    "schedule 18446744073709551615 253402300799\n",
    "ack 7 2028-02-28T23:59:59Z\r\n",
    "ack 17 1970-12-31T20:00:00Z\n",
    "cancel 5\n",
    "next 18446744073709551615 2028-02-28T23:59:59Z 9999-12-31T23:59:59Z\r\n",
    "next 1 2 3\n",
    "hold 18446744073709551615 2028-02-28T23:59:59Z 18446744073709551615 9999-12-31T23:59:59Z\r\n",
    "hold 1 2 3 4\n",
  )

  for at in 0..line.size {
    expect_plain_parse(concat([line.bytes[..at], line.bytes[at + 1..]]))
    for byte in concat(["0123456789 -:/TZz+\r\n", [0, 0xb0]]) {
      expect_plain_parse(concat([line.bytes[..at], [byte], line.bytes[at + 1..]]))
    }
  }
}

test "rare dates, and lines longer than the buffer, are read as the plain parser reads them" {
  time = each(
    "2000-02-29T00:00:00Z",
    "2000-03-01T00:00:00Z",
    "2100-02-29T00:00:00Z",
    "2100-03-01T00:00:00Z",
    "2016-12-31T23:59:60Z",
    "9999-12-31T23:59:59Z",
    "2027-01-08T10:30:00+01:00",
    "0".repeat(3 * buffer_size) + "5",
  )

  expect_plain_parse("cancel 1\nschedule 2 {time}\ncancel 3\n")
}

test "the usual lines don't need the plain parser" {
  line = each(
    "schedule 1 2\n",
    "ack 18446744073709551615 2027-01-08T09:30:00Z\r\n",
    "cancel 3\n",
    "next 4 2027-01-08T09:30:00Z 5\n",
    "hold 4 5 6 2027-01-08T09:30:00Z\n",
  )
  expect parse_usual_line(line.pad_end(line_room)) == (try parse_line(line), line.size)
}

test "a list is printed as plain formatting would print it" (seed: u64) {
  var rng = random.new(seed), printer = Printer(), printed = List<u8>(), expected = ""
  var review = Reminder { id: 0, due: 0 }
  for _ in 0..rng.below(600) {
    printer.add(review, text => printed.extend(text))
    expected.add("{review.id} {format_time(review.due)}\n")
    soon = min(review.due + rng.below(40), max_time)
    review = random_review(edit rng)
    if rng.below(4) > 0 { review.due = soon }
  }

  printer.flush(text => printed.extend(text))
  expect printed == expected.bytes
}

test "holds of any length are printed as plain formatting would print them" (
  holds: List<Hold>,
  shows_until: Bool,
) {
  last = Reminder { id: u64.max_value(), due: max_time }
  longest = Hold { review: last, tries: u64.max_value(), until: max_time }
  var printer = Printer(), printed = List<u8>(), expected = ""
  for held in holds + List.filled(300, longest) {
    printer.add_hold(held, shows_until, text => printed.extend(text))
    expected.add("{held.review.id} {format_time(held.review.due)} {held.tries}")
    expected.add(if shows_until { " {format_time(held.until)}\n" } else { "\n" })
  }

  printer.flush(text => printed.extend(text))
  expect printed == expected.bytes
}
