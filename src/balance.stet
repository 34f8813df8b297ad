// Finds where points on a line come to rest, when each is pulled along it and some can't pass
// others. That's the least cost, if moving a point later saves as much as it's pulled.
//
// It's the dual of a minimum-cost flow, found by shortest paths. std's flows have only 32-bit
// costs.

import ./pace { Tick, as_tick }
import ./refusal { Refusal }

// The point `behind` can gain `room` on the one `ahead`, and then has to push it along.
pub data Gap { behind: Size, ahead: Size, room: Tick } where room >= 0

// Returns how much later each point comes to rest. One whose pull is negative is pulled earlier.
// The pulls have to cancel out, among each set of points that could otherwise run on forever.
pub fn settle(take pulls: List<i128>, gaps: [Gap]) -> List<Tick> fails Refusal {
  var touching = List.filled(pulls.size, List<Size>())
  for number, gap in gaps {
    touching[gap.behind].push(number)
    touching[gap.ahead].push(number)
  }

  var line = Line {
    gaps,
    touching,
    moves: List<Tick>.filled(pulls.size, 0),
    forces: List.filled(gaps.size, i128(0)),
    is_reached: List.filled(pulls.size, false),
    pulls,
  }

  for point in 0..line.pulls.size {
    while line.pulls[point] > 0 { line.pass_on_pull(line.push_from(point)) }
  }

  take line.moves
}

type Line {
  gaps: [Gap],
  // The gaps on either side of each point.
  touching: List<List<Size>>,
  moves: List<Tick>,
  // What's left of each pull, that no other has balanced.
  pulls: List<i128>,
  // How hard each gap is pressed. One that's pressed has no room, and has to stay shut.
  forces: List<i128>,
  // This is all false between pushes, so that a short one takes little time.
  is_reached: List<Bool>,
}

// A push gets to this point once it has gone `distance`, through a gap from an earlier contact.
data Contact { point: Size, distance: Tick, via: Via?, order: Size }
data Via { gap: Size, contact: Size }

// Ties go to the contact that was found first, which keeps the paths short.
fn is_sooner(contact: Contact, other: Contact) -> Bool {
  (contact.distance, contact.order) < (other.distance, other.order)
}

// Moves a point later, with all that it pushes or drags, until they meet one that's pulled earlier.
// Returns the contacts in the order that they were made, so that's the last.
fn Line.push_from(edit self, first: Size) -> List<Contact> fails Refusal {
  var contacts = List<Contact>(), coming = Heap<Contact>(), found: Size = 0
  coming.push(Contact { point: first, distance: 0, via: none, order: 0 }, is_sooner)
  loop {
    contact = coming.pop(is_sooner) else panic("the pulls cancel out")
    if @is_reached[contact.point] { continue }
    @is_reached[contact.point] = true
    contacts.push(contact)
    if @pulls[contact.point] < 0 { break }

    for number in @touching[contact.point] {
      gap = @gaps[number]
      point = if gap.behind == contact.point { gap.ahead } else { gap.behind }
      if @is_reached[point] or (point == gap.behind and @forces[number] == 0) { continue }
      room = as_tick(gap.room + @moves[gap.ahead] - @moves[gap.behind])
      via = Via { gap: number, contact: contacts.size - 1 }
      found += 1
      coming.push(
        Contact { point, distance: as_tick(contact.distance + room), via, order: found },
        is_sooner,
      )
    }
  }

  distance = contacts[contacts.size - 1].distance
  for contact in contacts {
    @moves[contact.point] = as_tick(@moves[contact.point] + distance - contact.distance)
    @is_reached[contact.point] = false
  }

  contacts
}

// Balances as much as it can of the first contact's pull against the last's, through the gaps
// between.
fn Line.pass_on_pull(edit self, contacts: [Contact]) {
  (first, last) = (contacts[0], contacts[contacts.size - 1])
  var pushed = List<Size>(), dragged = List<Size>(), contact = last
  while contact.via is some(via) {
    if @gaps[via.gap].ahead == contact.point { pushed.push(via.gap) } else { dragged.push(via.gap) }
    contact = contacts[via.contact]
  }

  var force = min(@pulls[first.point], -@pulls[last.point])
  for gap in dragged { force = min(force, @forces[gap]) }

  for gap in pushed { @forces[gap] += force }
  for gap in dragged { @forces[gap] -= force }
  @pulls[first.point] -= force
  @pulls[last.point] += force
}
