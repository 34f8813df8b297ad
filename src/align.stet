// Works out where stages lie against each other, in time or across the page.

import ./link { Link }
import ./pace { Tick, as_tick }
import ./refusal { Refusal }

// Moves the stages until each link's reader is `distance` past its producer. Stages that are
// already linked move together, so a link that closes a loop is left as it falls. Pieces' links go
// last, so that it's one of those where there's a choice.
pub fn line_up(take positions: List<Tick>, links: [Link], distance: fn(Link) -> i128) -> List<Tick>
    fails Refusal {
  var groups = List.filled_by(positions.size, stage => stage)
  var members = List.filled_by(positions.size, stage => List.filled(1, stage))
  for link in links.sorted_by(link => link.is_piece) {
    (producers, readers) = (groups[link.producer], groups[link.reader])
    if producers == readers { continue }

    gap = distance(link) + positions[link.producer] - positions[link.reader]
    (smaller, larger, shift) = if members[readers].size <= members[producers].size {
      (readers, producers, gap)
    } else {
      (producers, readers, -gap)
    }

    for stage in replace(edit members[smaller], []) {
      positions[stage] = as_tick(shift + positions[stage])
      groups[stage] = larger
      members[larger].push(stage)
    }
  }

  positions
}
