// The thin lines that join labels to their owners: what one may do, and what it costs.
part of labels

pub type Leader { pub readonly from: Point, pub readonly to: Point }
  claim not owners.passes_under_hub(@from, @to)

// In millimeters. A shorter leader couldn't be seen.
const shortest_leader = 1.0

// A label would move this many millimeters to do without a leader.
const leader_cost = 3.0

// A label would sooner go far than have its leader go under the dot next to its owner.
const screened_cost = Effort.modest.budget

// Returns a leader to the owner's anchor, and its cost. If that way is blocked, a far search takes
// the nearest of a figure's other ends that it can reach.
fn Room.join(self, request: Request, area: Footprint, effort: Effort) -> (Leader, F64)? {
  spares_writing = effort == :far or request.subject is :figure(_)
  direct = @leader_to(request.owner.anchor, area, spares_writing, request.subject)
  if direct is not none or effort != :far { return direct }

  for point in request.owner.ends.sorted_by(end => end.distance_to(area.middle)) {
    joined = @leader_to(Spot { point }, area, spares_writing, request.subject)
    if joined is not none { return joined }
  }

  none
}

// Returns a leader and its cost, or none if a reader couldn't see that it joins the two. It runs to
// the owner's very center, which tells apart dots or marks that overlap.
fn Room.leader_to(
  self,
  anchor: Spot,
  area: Footprint,
  spares_writing: Bool,
  subject: Subject,
) -> (Leader, F64)? {
  from = area.exit_toward(anchor.point)
  if from.is_within(anchor.radius + shortest_leader, anchor.point)
      or not area.core().is_within(0.01, from)
      or owners.passes_under_hub(from, anchor.point)
      or (spares_writing and @labels.any(other => other.area.is_crossed(from, anchor.point)))
      or (subject is :figure(own) and @figures.is_under_another(own, from, anchor.point)) {
    return none
  }

  rim = anchor.point.toward(from, anchor.radius + 0.4)
  (Leader { from, to: anchor.point }, leader_cost + @ink.cost_of_crossing(from, rim))
}

// Whether a reader who follows the line from a star's name would come to another star first.
fn Room.misleads(self, request: Request, line: Leader) -> Bool {
  request.subject == :star and request.owner.is_behind(@landmarks, line.from)
}
