// All that the doubts about one runner's route are judged by.
import ./course { Course }
import ./legs { Limits }
import ./passages { Passage }
import ./reads { Read }
import ./route { Route }
import ./settings { ToleranceSeconds }
import ./times { Millis }

pub data Facts {
  course: read Course,
  // They may have gone with a wave before their own, whose gun is the route's.
  first_gun: Millis,
  limits: Limits,
  tolerance_seconds: ToleranceSeconds,
  route: read Route,
  // These leave out any that are struck out.
  passages: [Passage],
  backups: [Read],
}
