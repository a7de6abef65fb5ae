// Step 3: collapse each burst of reads into one passage over a mat.
import ./reads { Read }
import ./times { Millis }

// `first` and `last` are the times of real reads, and the others lie between them.
pub type Passage {
  pub readonly mat: Text,
  pub readonly first: Millis,
  pub readonly last: Millis,
  pub readonly reads: List<Read>,
}
  claim @reads.size > 0 and @reads[0].time == @first and @reads[@reads.size - 1].time == @last
  claim every it in @reads { it.mat == @mat and @first <= it.time <= @last }

pub fn Passage.new(only: Read) -> Passage {
  Passage { mat: only.mat, first: only.time, last: only.time, reads: [only] }
}

// Takes in a read that comes from the same mat no more than `gap` after the last one.
fn Passage.absorb(edit self, next: Read, gap: Millis) -> Bool {
  if next.mat != @mat or next.time < @last or next.time - @last > gap { return false }
  @reads.push(next)
  @last = next.time
  true
}

// Returns one runner's passages by mat and then by time, whatever order their reads were in.
pub fn collapse(reads: [Read], gap: Millis) -> List<Passage> {
  // No read is lost, repeated or made up.
  claim is_permutation(result.flat_map(passage => passage.reads), reads)

  in_order = reads.sorted_by(it => (it.mat[..], it.time))
  var passages = List<Passage>()
  for at, next in in_order {
    invariant passages.flat_map(passage => passage.reads) == in_order[..at]

    if edit passages.last() is some(open) and open.absorb(next, gap) { continue }
    passages.push(Passage(next))
  }

  passages
}
