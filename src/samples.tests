// Files that earlier releases wrote.

// The last release without `take` wrote this store. Its clock is at 1000, and each id below 400 is
// due at three times that many seconds.
pub const pages_before_holds = embed "before_holds_sample/pages"

// The first release wrote this store. Its clock is at 8000, with a pour under way and some entries
// dead. It was interrupted halfway through the commit that scheduled reminder 200.
pub const old_pages = embed "first_format_sample/pages"
pub const old_journal = embed "first_format_sample/journal"

// The first release's `init 60` was killed once it had saved this, with `pages` still empty.
pub const old_init_journal = embed "first_format_sample/init_journal"
