import random

test "a change is packed without loss" (change: Change) {
  line = Line.of(change, lines_per_section - 1)
  expect line.change() == change and line.position() == lines_per_section - 1
}

test "each section is visited in order of key, and then of position" (seed: u64) {
  var rng = random.new(seed), batch = Batch(block_size: [4, 128][rng.below(2)], section_size: 128)
  ids = [2, 1000][rng.below(2)]
  given = List.filled_by(rng.below(300), _ => {
    review = Reminder { id: u64(rng.below(ids)), due: rng.below(4) }
    [Change.schedule(review), :acknowledge(review), :cancel(review.id)][rng.below(3)]
  })

  for change in given { batch.add(change) }
  var visited = List<Int>()
  for section in batch.into_sections() {
    var matched = copy section
    matched.match_acks(review => review.due == 1)
    matched.each_range(
      lines => for line in lines {
        position = section.first_position + line.position()
        expect line.change() == given[position]
        expect line.is_matched_ack()
          == (given[position] is :acknowledge(review) and review.due == 1)
        visited.push(position)
      }
    )
  }

  positions = List.filled_by(given.size, position => position)
  expect visited == positions.sorted_by(position => (position / 128, key_of(given[position].id())))
}
