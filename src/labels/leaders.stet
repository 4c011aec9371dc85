// The thin lines that join labels to their owners: what one may do, and what it costs.
part of labels

pub type Leader { pub readonly from: Point, pub readonly to: Point }
  claim not owners.passes_under_hub(@from, @to)

// Every leader is long enough to see, starts at the letters, and doesn't pass under the hub. One
// from a figure's name also goes under no other figure's star. These are the rules that vary.
data Rules {
  avoids_writing: Bool = false,    // It crosses no other label.
  avoids_landmarks: Bool = false,  // It goes under no dot that it would seem to end at.
  tries_other_ends: Bool = false,  // If the way to the anchor is blocked, it goes to another part.
}

// A figure's name, or a name that goes far, is better left off than joined across other writing. A
// star's search nearby ignores landmarks, but if its best place passes one, `offer` searches far.
table rules_for(subject: Subject, search: Search) -> Rules {
  :figure(_) | :far                    => Rules { avoids_writing: true, tries_other_ends: true }
  :figure(_) | _                       => Rules { avoids_writing: true }
  :star      | :far                    => Rules { avoids_writing: true, avoids_landmarks: true }
  :star      | :anywhere               => Rules { avoids_landmarks: true }
  :star      | :nearby or :last_resort => Rules {}
  :target    | _                       => Rules {}
}

// A figure's leader crosses no writing, so later writing has to keep off it too.
fn Label.has_figure_leader_through(self, later: Footprint) -> Bool {
  @kind == :figure and @leader is some(line) and later.is_crossed(line.from, line.to)
}

// In millimeters. A shorter leader couldn't be seen.
const shortest_leader = 1.0

// A label would move this many millimeters to do without a leader.
const leader_cost = 3.0

// A label would sooner go far than have its leader go under the dot next to its owner.
const hidden_end_cost = Search.nearby.budget

// Returns the leader that words in this area need, if any, and `spent` plus the leader's cost.
// Returns none if they need one and can't have it, or as soon as it's known to cost `limit` in all.
fn Room.join(
  self,
  area: Footprint,
  request: Request,
  spots: [Spot],
  search: Search,
  spent: F64,
  limit: F64,
) -> (Leader?, F64)? {
  if request.owner.is_plain(area, spots) { return (none, spent) }
  if spent + leader_cost >= limit { return none }

  (rules, anchor) = (rules_for(request.subject, search), request.owner.anchor)
  line = try @first_open_leader(area, request, rules)
  rim = line.to.toward(line.from, anchor.radius + 0.4)
  cost = spent + (leader_cost + @ink.cost_of_crossing(line.from, rim))

  // The cost comes first, since the rest looks at every bright dot on the disc.
  if cost >= limit { return none }
  if rules.avoids_landmarks
      and owners.star_line_passes_under_landmark(line.from, anchor, @landmarks) {
    return none
  }

  is_hidden = owners.star_or_target_line_ends_under_neighbor(line.from, anchor, spots)
  (line, if is_hidden { cost + hidden_end_cost } else { cost })
}

// Tries the owner's anchor, and then any other ends, nearest first. It's inline for speed.
inline fn Room.first_open_leader(self, area: Footprint, request: Request, rules: Rules) -> Leader? {
  direct = @leader_to(request.owner.anchor, area, request.subject, rules)
  if direct is not none or not rules.tries_other_ends { return direct }

  for point in request.owner.ends.sorted_by(end => end.distance_to(area.middle)) {
    if @leader_to(Spot { point }, area, request.subject, rules) is some(line) { return line }
  }

  none
}

// A leader runs to its end's very center, which tells apart dots or marks that overlap.
fn Room.leader_to(self, end: Spot, area: Footprint, subject: Subject, rules: Rules) -> Leader? {
  (from, to) = (area.exit_toward(end.point), end.point)
  is_too_short = from.is_within(end.radius + shortest_leader, to)
  if is_too_short or not area.core().is_within(0.01, from) { return none }
  if owners.passes_under_hub(from, to) { return none }
  if rules.avoids_writing and @labels.any(other => other.area.is_crossed(from, to)) { return none }
  if subject is :figure(own) and @figures.is_under_another(own, from, to) { return none }
  Leader { from, to }
}
