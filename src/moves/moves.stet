// Finds a move for each object that bars a vehicle. The rest of this folder has the parts:
// - remedy.stet chooses the moves to try, and in which order.
// - ways.stet says which way an object should go, from the bearings of its points (bearings.stet).
// - worst.stet measures how much room it's short of after a move.
// - course.stet says whether a move takes it over a track.
import parallel
import ../convoy { Convoy }
import ../geometry { Point }
import ../layout { Layout, max_coordinate }
import ../lineside { Target, Worst, WorstSearch }
import ../precision { Precision }
import ../roster { Group }
import ../rows { Mask, all_lanes, bit }
import ../scenery { Solid }
import ../steps { rounding }
import ../track { Track }
import ./course { Course }
import ./remedy { Push, Remedy, Site }
import ./ways { Clash }

// A remedy for each object that has any clashes.
pub fn find_all(
  layout: Layout,
  groups: [Group],
  solids: [Solid],
  clashes: [List<Clash>],
  precision: Precision,
) -> List<Remedy?> {
  order = List.filled_by(groups.size, g => g).sorted_by(g => -groups[g].convoy.most_needed)
  var convoys = List<read Convoy>()
  for g in order { convoys.push(groups[g].convoy) }

  // The objects with the most points can take the longest, so they start first.
  near = List
    .filled_by(solids.size, i => i)
    .filter(i => not clashes[i].is_empty())
    .sorted_by(i => -solids[i].size())
  found = parallel.map(near, object => {
    among = order.map(g => members_to_clear(layout, groups[g], object))
    var site = Surroundings {
      solid: solids[object],
      // The extra `rounding` makes sure that the next survey agrees, though it rounds differently.
      room: layout.gap + solids[object].allowance + 2.0 * rounding,
      clashes: clashes[object],
      tracks: tracks_in_the_way(layout, groups, object),
      convoys,
      search: WorstSearch(convoys, among),
    }

    remedy.find(edit site, precision)
  })

  var remedies: List<Remedy?> = List.filled(solids.size, none)
  for i, object in near { remedies[object] = found[i] }
  remedies
}

// A move on the plan need only clear the tiers that don't pass the object.
fn members_to_clear(layout: Layout, group: Group, object: Int) -> Mask {
  if layout.objects[object].heights is none { return all_lanes }

  var members: Mask = 0
  for k, layer in group.layers {
    if not layout.passes(layer, :object(object)) { members |= bit(k) }
  }

  members
}

// A track only counts as crossed if it has a tier to clear.
fn tracks_in_the_way(layout: read Layout, groups: [Group], object: Int) -> List<read Track> {
  var tracks = List<read Track>(), last_route = -1
  for group in groups {
    if group.route == last_route or members_to_clear(layout, group, object) == 0 { continue }

    last_route = group.route
    tracks.push(layout.routes[group.route].track)
  }

  tracks
}

// One object, the room that it needs, and the trains and tracks that it has to keep clear of.
type Surroundings {
  solid: read Solid,
  room: F64,
  clashes: [Clash],
  tracks: List<read Track>,
  convoys: [read Convoy],
  search: WorstSearch,
}

Surroundings is Site {
  fn push_after(edit self, move: Point) -> Push? {
    target = Target { solid: @solid, moved_by: move, room: @room }
    Worst { convoy, shortfall, approach } =
      @search.find(target) else return push_onto_plan(@solid, move)
    clash = Clash { track: @convoys[convoy].track(), approach }
    Push { shortfall, direction: clash.push_direction() }
  }

  fn course_of(self, move: Point) -> Course { course.course_of(@tracks, @solid, move) }

  fn back_from_end(self) -> Point? { ways.back_from_end(@solid, @clashes) }

  fn away_from_track(self) -> Point? {
    (try @clashes.min_by(clash => clash.approach.gap)).away_from_track(@solid, @room)
  }
}

// A point of an arc or a scan is only kept to about a thousandth of a millimetre.
const edge_of_plan = max_coordinate - 0.002

// The file can't put an object past the edge of the plan, so that pushes it back as a train would.
fn push_onto_plan(solid: Solid, move: Point) -> Push? {
  for way in [
    Point { x: F64(1).copysign(move.x), y: 0.0 },
    Point { x: 0.0, y: F64(1).copysign(move.y) },
  ] {
    limit = edge_of_plan - move.dot(way)
    if move.dot(way) == 0.0 or solid.bound.centre.dot(way) + solid.bound.extent(way) <= limit {
      continue
    }

    shortfall = solid.farthest(way) - limit
    if shortfall > 0.0 { return Push { shortfall, direction: way.times(-1.0) } }
  }

  none
}
