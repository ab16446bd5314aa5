// The totals that a buyer's table is asked about.

// A total in units, and the number of the answer that its count belongs to. They share a word, for
// the vector sort.
pub type Probe = u64

pub fn probe_of(total: u32, answer: Size) -> Probe {
  claim total_of(result) == total and answer_of(result) == answer

  (u64(total) << 32) | u32(answer)
}

pub fn total_of(probe: Probe) -> Int { Int(probe >> 32) }
pub fn answer_of(probe: Probe) -> Size { Size(probe & 0xffff_ffff) }

pub spec fn are_rising(probes: [Probe]) -> Bool {
  probes.sorted((a, b) => total_of(a) < total_of(b))
}

// Totals that are each tried with every one of `offsets` added. Those rise from 0.
//
// The table can be added to itself at each offset beforehand, and then one pass does for them all.
// `fee` is what the first offset stands for, in cents.
pub data Family { fee: Int, offsets: List<Size>, probes: List<Probe> = [] }

// The first family is for totals that are tried alone.
pub spec fn are_families(families: [Family]) -> Bool {
  families.size > 0
    and families[0].offsets == [0]
    and every family in families { family.offsets.first() == 0 }
}
