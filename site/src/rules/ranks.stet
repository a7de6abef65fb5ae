// Ranks within groups, where equal times share a rank and the next is skipped, as in 1, 2, 2, 4.
import ./times { Millis }

pub data Score { group: Text, time: Millis }

pub fn ranks(scores: [Score]) -> List<Int> {
  claim result.size == scores.size
  claim every i, score in scores {
    result[i] == 1 + scores.count(other => other.group == score.group and other.time < score.time)
  }

  in_order = scores.sorted_by(score => (score.group[..], score.time))
  scores.map(score => 1 + count_ahead(in_order, score))
}

fn count_ahead(in_order: [Score], score: Score) -> Int {
  proved require in_order.is_sorted_by(it => (it.group[..], it.time))
  claim result == in_order.count(other => other.group == score.group and other.time < score.time)

  leader = in_order.partition_point(other => other.group < score.group)
  first_tied = in_order.partition_point(
    other => other.group < score.group or (other.group == score.group and other.time < score.time)
  )
  first_tied - leader
}

// Two runners in a group share a rank just when their times are equal, and otherwise the faster one
// is ahead.
pub proof fn ties_share_a_rank(scores: [Score], a: Int, b: Int) {
  require 0 <= a < scores.size and 0 <= b < scores.size and scores[a].group == scores[b].group
  claim if scores[a].time == scores[b].time { ranks(scores)[a] == ranks(scores)[b] }
  claim if scores[a].time < scores[b].time { ranks(scores)[a] < ranks(scores)[b] }
}

test "a tie shares a rank, the next is skipped, and groups don't mix" {
  scores = [("F", 30), ("F", 20), ("M", 25), ("F", 10), ("F", 20), ("M", 5)]
  expect ranks(scores.map(((group, time)) => Score { group, time })) == [4, 2, 2, 1, 2, 1]
  expect ranks([]).is_empty()
}
