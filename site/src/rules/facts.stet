// All that the doubts about one runner's route are judged by.
import ./course { Course }
import ./legs { Limits }
import ./passages { Passage }
import ./reads { Read }
import ./route { Route }
import ./settings { ToleranceSeconds }
import ./times { Millis }

pub data Facts {
  course: read Course,
  // They may have gone with a wave before their own, whose gun is the route's.
  first_gun: Millis,
  limits: Limits,
  tolerance_seconds: ToleranceSeconds,
  route: read Route,
  // These leave out any that are struck out.
  passages: [Passage],
  backups: [Read],
}

// The least time that it takes to run from the start to the finish mat's next checkpoint.
pub fn Facts.fastest_lap(self) -> Millis {
  mat = @course.finish_mat()
  lap = @course.checkpoints.first_where(it => it.mat == mat and it.meters > 0)
    else panic("the finish is on its own mat")
  @limits.fastest * lap.meters
}

// Someone who left the start at that time could have got to a later checkpoint on this mat.
pub spec fn is_in_reach(passage: Passage, left: Millis, facts: Facts) -> Bool {
  any it in facts.course.checkpoints {
    it.mat == passage.mat and 0 < facts.limits.fastest * it.meters <= passage.first - left
  }
}
