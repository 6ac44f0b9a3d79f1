import random

// Returns the changes in the order that they're made, and checks their matches and positions.
fn visit_all(take batch: Batch, given: [Change]) -> List<Change> {
  for change in given { batch.add(change) }
  var visited = List<Change>(), sections = batch.into_sections()
  for edit section in sections {
    section.match_holds(wanted => wanted.tries == 1)
    section.match_acks(review => review.due == 1)
    section.arrange_by_key()
    section.each_range(
      lines => for line in lines {
        var has_match = false
        section.each_change(line, change => {
          expect change is :schedule(_) or change == given[section.position(line)]
          if change is :acknowledge(review) | :next(review, _) and review.due == 1 {
            has_match = true
          }

          if change is :hold(wanted) {
            expect section.hold_line(line).is_matched == (wanted.tries == 1)
          }

          visited.push(change)
        })

        expect line.has_matched_ack() == has_match
      }
    )
  }

  visited
}

test "a change is packed without loss" (change: Change) {
  given = List.filled(3, change)
  expect visit_all(Batch(block_size: 2), given) == given
}

test "each section is visited in order of key, and then of position" (seed: u64) {
  var rng = random.new(seed)
  ids = [2, 1000][rng.below(2)]
  kinds = 1 + rng.below(5)
  given = List.filled_by(rng.below(300), _ => {
    review = Reminder { id: u64(rng.below(ids)), due: [0, 1, 2, reminder.max_time][rng.below(4)] }
    match rng.below(kinds) {
      0 => Change.schedule(review)
      1 => :acknowledge(review)
      2 => :cancel(review.id)
      3 => :next(review, rng.below(3))
      else => :hold(Hold { review, tries: u64(rng.below(3)), until: rng.below(9) })
    }
  })

  visited = visit_all(Batch(block_size: [4, 128][rng.below(2)], section_size: 128), given)
  positions = List.filled_by(given.size, position => position)
  order = positions.sorted_by(position => (position / 128, key_of(given[position].id())))
  expect visited == order.map(position => given[position])
}
