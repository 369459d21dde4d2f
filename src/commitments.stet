// School, work and whatever else keeps someone busy, wherever they're staying.
import ./pattern { Pattern }

// A `busy` or `off` line. `people` has positions in the family's list of people.
pub data Entry { line: Size, pattern: Pattern, people: List<Size> }

// All of the lines that have one name.
pub data Commitment { name: Text, busy: List<Entry> = [], off: List<Entry> = [] }

// Returns everyone who has the commitment, in the family's order.
pub fn Commitment.people(self) -> List<Size> {
  var people = @busy.flat_map(entry => entry.people).sorted()
  people.dedup()
  people
}
