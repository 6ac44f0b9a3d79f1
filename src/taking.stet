// Hands out due reviews, and holds them.
//
// When a review is first taken, its entry moves from the ready queue to the `taken` tree, which has
// the same order. Its hold and count are in that entry, so withdrawing it forgets them. Nothing is
// written when a hold runs out.
part of store

// Finishes any pour, and holds the oldest due reviews that are free. Returns their new holds.
pub fn Store.hand_out(edit self, until: Time, limit: Size? = none) -> List<Hold> {
  if until <= @clock() { fail StoreError.until_has_come(@clock()) }

  untaken = @list_untaken(limit).map(review => Hold.untaken(review))
  ended = @list_taken(limit, free_at: @clock())
  var holds = merge_oldest(untaken, ended, limit, held => held.review)
  @renew_all(edit holds, until)
  holds
}

fn Store.renew_all(edit self, edit holds: [Hold], until: Time) {
  var editors = @start_editing()
  for edit held in holds {
    if not editors.remove(edit @pages, Entry.of(held.review)) { fail tree.out_of_order() }
    held = held.renewed(until)
    editors.taken.insert_all(edit @pages, [held])
  }

  @finish_editing(editors)
}

// The taken reviews that aren't held at that time, which by default is all of them, oldest first.
pub fn Store.list_taken(edit self, limit: Size? = none, free_at: Time = max_time) -> List<Hold> {
  most = limit else @taken.size
  var holds = List<Hold>(), leaf = List<Hold>(), walk = @taken.walk()
  while holds.size < most and walk.ahead.pop() is some(node) {
    if node.summary is some(summary) and free_at < summary.first_end { continue }
    if node.height > 0 {
      walk.enter(edit @pages, node)
      continue
    }

    leaf.clear()
    node.read_leaf(edit @pages, 1, edit leaf)
    leaf.retain(held => not held.is_held(free_at))
    holds.extend(leaf.first_items(most - holds.size))
  }

  holds
}

// Merges two lists that are oldest first, as far as the limit.
fn merge_oldest<T: Plain>(a: [T], b: [T], limit: Size?, review_of: fn(T) -> Reminder) -> List<T> {
  size = min(limit else a.size + b.size, a.size + b.size)
  var merged = List<T>(), i: Size = 0, j: Size = 0
  merged.reserve_exact(size)
  while merged.size < size {
    takes_a = j == b.size or (i < a.size and is_older(review_of(a[i]), review_of(b[j])))
    next = if takes_a { a[i] } else { b[j] }
    if merged.last() is some(previous) and not is_older(review_of(previous), review_of(next)) {
      fail tree.out_of_order()
    }

    merged.push(next)
    if takes_a { i += 1 } else { j += 1 }
  }

  merged
}

inline fn is_older(a: Reminder, b: Reminder) -> Bool { is_before(Entry.of(a), Entry.of(b)) }
