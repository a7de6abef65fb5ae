// The checkpoints, in running order. A mat that's crossed twice belongs to two checkpoints.

pub data Checkpoint { name: Text, meters: Int, mat: Text }

// The first checkpoint is the start, and the last is the finish.
pub type Course { pub readonly checkpoints: List<Checkpoint> }
  claim @checkpoints.size >= 2 and @checkpoints[0].meters == 0
  claim every later in 0..@checkpoints.size {
    every earlier in 0..later { @checkpoints[earlier].meters < @checkpoints[later].meters }
  }

pub const start = 0

// Returns none unless there are a start at 0 and a finish, and the distances increase.
pub fn Course.of(checkpoints: [Checkpoint]) -> Course? {
  if checkpoints.size < 2 or checkpoints[0].meters != 0 { return none }
  for later, checkpoint in checkpoints {
    if checkpoints[..later].any(earlier => earlier.meters >= checkpoint.meters) { return none }
  }

  Course { checkpoints: checkpoints.list() }
}

pub fn Course.finish(self) -> Int { @checkpoints.size - 1 }

pub fn Course.finish_mat(self) -> Str {
  claim result == @checkpoints.last()?.mat

  @checkpoints[@finish()].mat
}

pub fn Course.meters(self, checkpoint: Int) -> Int { @checkpoints[checkpoint].meters }

pub fn Course.name(self, checkpoint: Int) -> Str { @checkpoints[checkpoint].name }

pub fn Course.has_mat(self, mat: Str) -> Bool { @checkpoints.any(it => it.mat == mat) }
