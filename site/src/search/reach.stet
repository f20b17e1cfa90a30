// The search tries many thousands of clauses, so it works on sets of bits and not on machines.
import bitset { BitSet }

// The machines that something includes, by their places in the three lists of a Puzzle.
pub data Reach {
  wanted: BitSet = BitSet.new(),
  fine: BitSet = BitSet.new(),
  untested: BitSet = BitSet.new(),
}

pub fn Reach.add_all(edit self, other: Reach) {
  @wanted.add_all(other.wanted)
  @fine.add_all(other.fine)
  @untested.add_all(other.untested)
}

pub fn Reach.retain_all(edit self, other: Reach) {
  @wanted.retain_all(other.wanted)
  @fine.retain_all(other.fine)
  @untested.retain_all(other.untested)
}

// Equal sets have equal keys, which a Set can hold.
pub fn Reach.key(self) -> List<List<u64>> {
  [@wanted.key().list(), @fine.key().list(), @untested.key().list()]
}

// The number of untested machines that one includes and the other doesn't.
pub fn Reach.disagreement(self, other: Reach) -> Int {
  @untested.count() + other.untested.count() - 2 * @untested.count_shared(other.untested)
}
