// The kinds of page, and their bytes.
//
// A page is a byte for its kind, the number of the next page or 0, and then cells of three words.
import ../damage
import ../reminder { Reminder, Time }

pub const page_size = 4096
const heading_size = 5
const cell_size = 24
pub const max_cells = (page_size - damage.seal_size - heading_size) / cell_size

pub type PageNumber = u32 where it > 0

// A reminder gets a new stamp each time that it's scheduled, which tells its entries apart.
pub data Entry { id: u64, due: Time, stamp: u64 }

pub fn Entry.reminder(self) -> Reminder { Reminder { id: @id, due: @due } }

pub type SortKey = (Time, u64)

// A subtree, whose keys are at least `low`, and below the next child's `low`.
pub data Child { low: SortKey, page: PageNumber }

pub type Page =
  | free(next: PageNumber?)
  | link(entries: List<Entry>, next: PageNumber?)  // in a bucket's chain
  | leaf(entries: List<Entry>)                     // in a tree
  | branch(children: List<Child>)                  // in a tree

pub fn Page.cell_count(self) -> Size {
  match self {
    :free(_) => 0
    :link(entries, _) | :leaf(entries) => entries.size
    :branch(children) => children.size
  }
}

pub fn Page.encode(self) -> List<u8> {
  require @cell_count() <= max_cells

  match self {
    :free(next) => encode_cells('F', next, [])
    :link(entries, next) => encode_cells('C', next, entries)
    :leaf(entries) => encode_cells('L', none, entries)
    :branch(children) => encode_cells('B', none, children.map(child_to_cell))
  }
}

// Returns none if the bytes aren't a page.
pub fn decode(encoded: [u8]) -> Page? {
  next = PageNumber.of(try encoded.le32(1))
  cells = try decode_cells(encoded[heading_size..])
  match encoded[0] {
    'F' => :free(next)
    'C' => :link(cells, next)
    'L' => :leaf(cells)
    'B' if not cells.is_empty() => :branch(try cells_to_children(cells))
    else => none
  }
}

fn encode_cells(kind: u8, next: PageNumber?, cells: [Entry]) -> List<u8> {
  var encoded: List<u8> = [kind]
  encoded.put_le32(next else 0)
  for cell in cells {
    encoded.put_le64(cell.id)
    encoded.put_le64(u64(cell.due))
    encoded.put_le64(cell.stamp)
  }

  encoded
}

fn decode_cells(encoded: [u8]) -> List<Entry>? {
  var cells = List<Entry>()
  cells.reserve(encoded.size / cell_size)
  for cell in encoded.chunks(cell_size) {
    due = try Time.of(try cell.le_i64(8))
    cells.push(Entry { id: try cell.le64(0), due, stamp: try cell.le64(16) })
  }

  cells
}

// A child is laid out as an entry is, with its page in place of the stamp.
fn child_to_cell(child: Child) -> Entry {
  (due, id) = child.low
  Entry { id, due, stamp: child.page }
}

fn cells_to_children(cells: [Entry]) -> List<Child>? {
  var children = List<Child>()
  for cell in cells {
    children.push(Child { low: (cell.due, cell.id), page: try PageNumber.of(cell.stamp) })
  }

  children
}
