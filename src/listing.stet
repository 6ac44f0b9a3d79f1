// Lists the due reviews, oldest first, from the ready queue and the tree of taken ones.
part of store

spec fn is_oldest_first(reviews: [Reminder]) -> Bool {
  every j in 0..reviews.size {
    every i in 0..j {
      (reviews[i].due, reviews[i].id) < (reviews[j].due, reviews[j].id)
    }
  }
}

spec fn reviews_of(holds: [Hold]) -> [Reminder] { holds.map(held => held.review) }

// It has as many of the two lists' reviews as the limit allows, and any others are later ones.
spec fn is_oldest_of(chosen: [Reminder], a: [Reminder], b: [Reminder], limit: Size?) -> Bool {
  chosen.size == min(limit else a.size + b.size, a.size + b.size)
    and every review in chosen { a.has(review) or b.has(review) }
    and if is_oldest_first(a) and is_oldest_first(b) {
      every other in a + b {
        chosen.has(other) or every review in chosen { is_older(review, other) }
      }
    }
}

// Finishes any pour, and returns the due reviews in order of time and then of id.
pub fn Store.due(edit self, limit: Size? = none) -> List<Reminder> {
  // No review is delivered early, whatever the pages hold.
  claim if succeeds {
    every review in result { review.due <= old @wheel.clock }
  }

  claim if succeeds { is_oldest_first(result) }
  claim if succeeds {
    @is_caught_up() and @arrivals.is_empty() and @clock() == old @clock()
  }

  // A review is listed whether or not it has been taken, and what's listed stays due.
  claim if succeeds {
    last Store.list_untaken(_, limit) returned fresh
      and last Store.list_taken(_, limit, max_time) returned holds
      and is_oldest_of(result, fresh, reviews_of(holds), limit)
  }

  claim if succeeds { @has_reminders_of(old self) }

  untaken = @list_untaken(limit)
  taken = @list_taken(limit).map(held => held.review)
  if taken.is_empty() { untaken } else { merge_oldest(untaken, taken, limit, review => review) }
}

spec fn has_read_start_of(queue: [Entry]) -> Bool {
  tree.Walk.fill never called
    or (last tree.Walk.fill(walk, _, _, _, _) returned _ and walk.given.is_prefix_of(queue))
}

// Like `due`, but only for the reviews that have never been taken.
fn Store.list_untaken(edit self, limit: Size?) -> List<Reminder> {
  // No review is delivered early, whatever the pages hold.
  claim if succeeds {
    every review in result { review.due <= old @wheel.clock }
  }

  // The oldest comes first, and none comes twice. This is checked as the list is read.
  claim if succeeds { is_oldest_first(result) }

  // Nothing is left out. The pour is over, and the list is all that's due in the ready queue, up
  // to the limit. `queue` is whatever that holds, including the pages that needn't be read.
  claim if succeeds {
    @is_caught_up() and @arrivals.is_empty() and @clock() == old @clock()
  }

  claim every queue: List<Entry> {
    if succeeds
        and order.is_in_order(queue)
        and queue.size == @ready.size
        and has_read_start_of(queue) {
      result.map(review => Entry.of(review))
        == order.due_part(queue, @clock()).first_items(limit else @ready.size)
    }
  }

  claim if succeeds { last Tree.walk(walked) returned _ and walked == @ready }

  // What's listed stays due.
  claim if succeeds { @has_reminders_of(old self) }

  @catch_up(none)
  clock = @clock()
  most = min(limit else @ready.size, @ready.size)
  var reviews = List<Reminder>(), entries = List<Entry>(), visited = List<PageNumber>()
  var walk = @ready.walk()
  reviews.reserve_exact(most)
  while reviews.size < most {
    invariant is_oldest_first(reviews) and reviews.size == min(most, walk.given.size)
    invariant every i, review in reviews {
      review.due <= clock and Entry.of(review) == walk.given[i]
    }

    // This ties the walk to `has_read_start_of`, in the claim that nothing is left out.
    invariant (walk.given.is_empty() and tree.Walk.fill never called)
      or (last tree.Walk.fill(latest, _, _, _, _) returned _ and latest.given == walk.given)

    spec start = reviews.size
    wanted = min(most - reviews.size, min(1 + reviews.size / 4, entries_per_read))
    entries.clear()
    walk.fill(edit @pages, edit entries, wanted, edit visited)
    if entries.is_empty() { fail tree.wrong_size() }

    for at, entry in entries.first_items(most - reviews.size) {
      invariant is_oldest_first(reviews) and reviews.size == start + at
      invariant every i, review in reviews {
        review.due <= clock and Entry.of(review) == walk.given[i]
      }

      if entry.due > clock { return reviews }
      if reviews.last() is some(previous) and not is_before(Entry.of(previous), entry) {
        fail tree.out_of_order()
      }

      reviews.push(Reminder { id: entry.id, due: entry.due })
    }
  }

  reviews
}

// The taken reviews that aren't held at that time, which by default is all of them, oldest first.
pub fn Store.list_taken(edit self, limit: Size? = none, free_at: Time = max_time) -> List<Hold> {
  claim if succeeds {
    every held in result { held.until <= free_at and held.review.due <= @clock() }
  }

  most = limit else @taken.size
  var holds = List<Hold>(), leaf = List<Hold>(), walk = @taken.walk()
  while holds.size < most and walk.ahead.pop() is some(node) {
    if node.summary is some(summary) and free_at < summary.first_end { continue }
    if node.height > 0 {
      walk.enter(edit @pages, node)
      continue
    }

    leaf.clear()
    node.read_leaf(edit @pages, 1, edit leaf)
    check_holds(leaf, @wheel.hand)
    leaf.retain(held => not held.is_held(free_at))
    holds.extend(leaf.first_items(most - holds.size))
  }

  holds
}

// Merges two lists that are oldest first, as far as the limit.
fn merge_oldest<T: Plain + Equal>(
  a: [T],
  b: [T],
  limit: Size?,
  review_of: fn(T) -> Reminder,
) -> List<T> {
  claim if succeeds { is_oldest_first(result.map(review_of)) }
  claim if succeeds {
    every item in result { a.has(item) or b.has(item) }
  }

  claim if succeeds {
    is_oldest_of(result.map(review_of), a.map(review_of), b.map(review_of), limit)
  }

  size = min(limit else a.size + b.size, a.size + b.size)
  var merged = List<T>(), i: Size = 0, j: Size = 0
  merged.reserve_exact(size)
  while merged.size < size {
    invariant merged.size == i + j and merged.size <= size and i <= a.size and j <= b.size
    invariant is_oldest_first(merged.map(review_of))
    invariant every item in merged { a.has(item) or b.has(item) }
    invariant every item in a[..i] + b[..j] { merged.has(item) }
    invariant if is_oldest_first(a.map(review_of)) and is_oldest_first(b.map(review_of)) {
      every item in merged {
        (i == a.size or not is_older(review_of(a[i]), review_of(item)))
          and (j == b.size or not is_older(review_of(b[j]), review_of(item)))
      }
    }

    takes_a = j == b.size or (i < a.size and is_older(review_of(a[i]), review_of(b[j])))
    next = if takes_a { a[i] } else { b[j] }
    if merged.last() is some(previous) and not is_older(review_of(previous), review_of(next)) {
      fail tree.out_of_order()
    }

    merged.push(next)
    if takes_a { i += 1 } else { j += 1 }
  }

  merged
}

inline fn is_older(a: Reminder, b: Reminder) -> Bool { is_before(Entry.of(a), Entry.of(b)) }
