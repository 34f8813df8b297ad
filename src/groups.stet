// Sorts stages into groups, by joining the two ends of one link after another.

import ./link { Link }

pub type Groups {
  // The number of each stage's group.
  numbers: List<Size>,
  // Each group's stages. A group is left empty once it has moved into another.
  pub readonly members: List<List<Size>>,
}

// Which of a link's stages is meant.
pub type End = producer | reader

// The stages that moved into another group, and the end of the link that they were at.
pub data Moved { stages: List<Size>, end: End }

// Each stage starts in a group of its own.
pub fn Groups.new(stage_count: Size) -> Groups {
  Groups {
    numbers: List.filled_by(stage_count, stage => stage),
    members: List.filled_by(stage_count, stage => List.filled(1, stage)),
  }
}

// Moves the smaller of the link's two groups into the larger, so that no stage moves often. Returns
// none if they're one group already, which means that the link closes a loop.
pub fn Groups.join(edit self, link: Link) -> Moved? {
  (producers, readers) = (@numbers[link.producer], @numbers[link.reader])
  if producers == readers { return none }

  (end, smaller, larger) = if @members[readers].size <= @members[producers].size {
    (End.reader, readers, producers)
  } else {
    (End.producer, producers, readers)
  }

  stages = replace(edit @members[smaller], [])
  for stage in stages {
    @numbers[stage] = larger
    @members[larger].push(stage)
  }

  Moved { stages, end }
}
