// What a proof knows about entries that are kept in pages. None of this runs.
//
// The proofs don't follow bytes through the file. They count the entries that have been handed
// over to be kept, less those that have come back. Only tests show that what comes back is right.
import ./page { Entry }

pub spec data Ledger { added: List<Entry> = [], removed: List<Entry> = [] }

// This leaves out what the pages had when the store was opened, so it can be negative.
pub spec fn Ledger.count_of(self, entry: Entry) -> Int {
  @added.count_of(entry) - @removed.count_of(entry)
}

pub spec fn Ledger.plus(self, entries: [Entry]) -> Ledger {
  Ledger { ..self, added: @added + entries }
}

pub spec fn Ledger.minus(self, entries: [Entry]) -> Ledger {
  Ledger { ..self, removed: @removed + entries }
}

pub spec fn Ledger.joined(self, other: Ledger) -> Ledger { @plus(other.added).minus(other.removed) }
