// Step 3: collapse each burst of reads into one passage over a mat.
import ./reads { Read }
import ./times { Millis }

// `first` and `last` are the times of real reads, and the others lie between them.
pub type Passage {
  pub readonly mat: Text,
  pub readonly first: Millis,
  pub readonly last: Millis,
  pub readonly reads: List<Read>,
}
  claim @reads.size > 0 and @reads[0].time == @first and @reads[@reads.size - 1].time == @last
  claim every it in @reads { it.mat == @mat and @first <= it.time <= @last }

pub fn Passage.new(only: Read) -> Passage {
  Passage { mat: only.mat, first: only.time, last: only.time, reads: [only] }
}

// Takes in a read that comes from the same mat no more than `gap` after the last one.
fn Passage.absorb(edit self, next: Read, gap: Millis) -> Bool {
  if next.mat != @mat or next.time < @last or next.time - @last > gap { return false }
  @reads.push(next)
  @last = next.time
  true
}

// Returns one runner's passages by mat and then by time, whatever order their reads were in.
pub fn collapse(reads: [Read], gap: Millis) -> List<Passage> {
  // No read is lost, repeated or made up.
  claim is_permutation(result.flat_map(passage => passage.reads), reads)
  claim every it in reads {
    any passage in result { passage.reads.has(it) }
  }

  claim are_bursts(result, gap)

  in_order = reads.sorted_by(it => (it.mat[..], it.time))
  var passages = List<Passage>()
  for at, next in in_order {
    invariant passages.flat_map(passage => passage.reads) == in_order[..at]
    invariant are_bursts(passages, gap)
    invariant if passages.last() is some(latest) {
      at > 0 and latest.mat == in_order[at - 1].mat and latest.last == in_order[at - 1].time
    }

    if edit passages.last() is some(open) and open.absorb(next, gap) { continue }
    passages.push(Passage(next))
  }

  passages
}

// A passage never falls silent for longer than the gap, and its mat does before the next one.
pub spec fn are_bursts(passages: [Passage], gap: Millis) -> Bool {
  (every it in passages { is_unbroken(it, gap) }) and every later in 0..passages.size {
    every earlier in 0..later { precedes(passages[earlier], passages[later], gap) }
  }
}

pub spec fn is_unbroken(passage: Passage, gap: Millis) -> Bool {
  reads = passage.reads
  every i in 1..reads.size { 0 <= reads[i].time - reads[i - 1].time <= gap }
}

spec fn precedes(a: Passage, b: Passage, gap: Millis) -> Bool {
  a.mat < b.mat or (a.mat == b.mat and a.last <= b.first and b.first - a.last > gap)
}
