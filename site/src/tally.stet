// What went into and came out of each step.
import ./rules/fates { Fate, fate_of }
import ./rules/race { Race }
import ./rules/tracking { Tracking }

pub data Tally {
  reads: Int,
  // The reads from mats whose clocks were checked.
  corrected: Int,
  matched: Int,
  // Each chip that was read while nobody had it, with its number of reads, most first.
  stray_chips: List<(Text, Int)>,
  // The mats that were heard from but aren't on the course.
  stray_mats: List<Text>,
  passages: Int,
  fates: Map<Fate, Int>,
  // The finishes that are backup times, and those that any backup time disagrees with.
  supplied: Int,
  disputed: Int,
}

pub fn Tally.count(self, fate: Fate) -> Int { @fates.get(fate) else 0 }

pub fn tally_of(race: Race, tracking: Tracking) -> Tally {
  var fates = Map<Fate, Int>(), chips = Map<Text, Int>(), mats = Map<Text, Int>()
  for track in tracking.tracks {
    fates.get_or_insert(:struck, 0) += track.struck.size
    for passage in track.passages {
      fates.get_or_insert(fate_of(passage, race.course, track.route), 0) += 1
    }
  }

  for it in tracking.unclaimed { chips.get_or_insert(it.chip, 0) += 1 }
  for it in race.reads { mats.get_or_insert(it.mat, 0) += 1 }
  Tally {
    reads: race.reads.size,
    corrected: race.clocks.keys().sum(mat => mats.get(mat) else 0),
    matched: race.reads.size - tracking.unclaimed.size,
    stray_chips: chips.map((chip, count) => (chip, count)).sorted_by(it => -it.1),
    stray_mats: mats.keys().filter(mat => not race.course.has_mat(mat)),
    passages: fates.values().sum(),
    fates,
    supplied: tracking.tracks.count(it => it.source() is :backup),
    disputed: tracking.tracks.count(it => it.doubts.any(doubt => doubt is :backup_disagrees(_))),
  }
}
