// Works out where stages lie against each other, in time or across the page.

import ./groups { Groups }
import ./link { Link }
import ./pace { Tick, as_tick }
import ./refusal { Refusal }

// Moves the stages until each link's reader is `distance` past its producer. Stages that are
// already linked move together, so a link that closes a loop is left as it falls. Pieces' links go
// last, so that it's one of those where there's a choice.
pub fn line_up(take positions: List<Tick>, links: [Link], distance: fn(Link) -> i128) -> List<Tick>
    fails Refusal {
  var groups = Groups.new(positions.size)
  for link in links.sorted_by(link => link.is_piece) {
    moved = groups.join(link) else continue
    gap = distance(link) + positions[link.producer] - positions[link.reader]
    shift = if moved.end is :reader { gap } else { -gap }
    for stage in moved.stages { positions[stage] = as_tick(shift + positions[stage]) }
  }

  positions
}
