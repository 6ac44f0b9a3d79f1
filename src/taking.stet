// Hands out due reviews, and holds them.
//
// When a review is first taken, its entry moves from the ready queue to the `taken` tree, which has
// the same order. Its hold and count are in that entry, so withdrawing it forgets them. Nothing is
// written when a hold runs out.
part of store

// Finishes any pour, and holds the oldest due reviews that are free. Returns their new holds.
pub fn Store.hand_out(edit self, until: Time, limit: Size? = none) -> List<Hold> {
  claim (fails StoreError) == (until <= old @clock())
  claim if fails StoreError {
    Store.catch_up never called and Store.save_holds never called
  }

  // No review is early or in the list twice, and each one is now held.
  claim if succeeds {
    every held in result {
      held.review.due <= @clock() < held.until and held.until == until
    }
  }

  claim if succeeds { is_oldest_first(reviews_of(result)) }

  // Each had never been taken, or else its hold had ended and its count goes up by one.
  claim if succeeds {
    last Store.list_untaken returned fresh
      and last Store.list_taken returned earlier
      and every held in result {
        (held.tries == 1 and fresh.has(held.review)) or any previous in earlier {
          previous.review == held.review
            and previous.tries + 1 == held.tries
            and previous.until <= @clock()
        }
      }
  }

  // None that was found to be free is passed over.
  claim if succeeds {
    last Store.list_untaken(_, limit) returned fresh
      and last Store.list_taken(_, limit, free_at) returned earlier
      and free_at == @clock()
      and is_oldest_of(reviews_of(result), fresh, reviews_of(earlier), limit)
  }

  claim if succeeds {
    @is_caught_up() and @clock() == old @clock() and @has_reminders_of(old self)
  }

  // The holds that it returns are the ones that it saves, and no commit has only some of them.
  claim if succeeds {
    last Store.save_holds(_, saved) returned _ and saved == result
  }

  claim before Pager.commit(_, _) { Store.save_holds never called }

  if until <= @clock() { fail StoreError.until_has_come(@clock()) }

  untaken = @list_untaken(limit).map(review => Hold.untaken(review))
  ended = @list_taken(limit, free_at: @clock())
  var holds = merge_oldest(untaken, ended, limit, held => held.review)
  for edit held in holds { held = held.renewed(until) }
  @save_holds(holds)
  holds
}

pub type PickOutcome = handed(Hold) | refused(Refusal)

// Finishes any pour, and holds that reminder's review, if it's due and free.
pub fn Store.pick(edit self, id: u64, until: Time) -> PickOutcome {
  claim (fails StoreError) == (until <= old @clock())
  claim if fails StoreError {
    Store.catch_up never called and Store.save_holds never called
  }

  // Each refusal has its cause. Without one, the review is handed out on its next try.
  claim if succeeds {
    last Store.scheduled_time(_, id) returned time and match time {
      none => result == :refused(:not_scheduled)
      some(due) if due > @clock() => result == :refused(:not_due)
      some(due) => last Store.latest_hold(_, review) returned previous
        and review == (Reminder { id, due })
        and if @clock() < previous.until {
          result == :refused(:held)
        } else {
          result is :handed(held) and held.review == review and held.tries == previous.tries + 1
        }
    }
  }

  // Nobody gets a review early, another learner's, or one that was found to be held.
  claim if succeeds and result is :handed(held) {
    held.review.id == id
      and held.review.due <= @clock() < held.until
      and held.until == until
      and every Store.latest_hold returned previous { previous.until <= @clock() }
  }

  claim if succeeds {
    @is_caught_up() and @clock() == old @clock() and @has_reminders_of(old self)
  }

  // It saves no hold but the one that it returns, and no commit has only part of that.
  claim if succeeds {
    match result {
      :handed(held) => Store.save_holds.calls.size == 1
        and last Store.save_holds(_, saved) returned _
        and saved == [held]
      :refused(_) => Store.save_holds never called
    }
  }

  claim before Pager.commit(_, _) { Store.save_holds never called }

  if until <= @clock() { fail StoreError.until_has_come(@clock()) }

  @catch_up(none)
  due = @scheduled_time(id) else return :refused(:not_scheduled)
  if due > @clock() { return :refused(:not_due) }

  previous = @latest_hold(Reminder { id, due })
  if previous.is_held(@clock()) { return :refused(:held) }

  held = previous.renewed(until)
  @save_holds([held])
  :handed(held)
}

// It has no tries if the review has never been taken.
fn Store.latest_hold(edit self, review: Reminder) -> Hold {
  claim if succeeds { result.review == review }

  held =
    tree_reader.find<Hold>(edit @pages, @taken, Entry.of(review)) else return Hold.untaken(review)
  check_holds([held], @wheel.hand)
  held
}

// Each takes the place of its review's entry, in whichever tree that is.
fn Store.save_holds(edit self, holds: [Hold]) {
  claim if succeeds { @has_reminders_of(old self) }

  var editors = @start_editing()
  for held in holds {
    invariant every entry: Entry { editors.changes().count_of(entry) == 0 }

    if not editors.remove(edit @pages, Entry.of(held.review)) { fail tree.out_of_order() }
    editors.taken.insert_all(edit @pages, [held])
  }

  @finish_editing(editors)
}
