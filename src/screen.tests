import random { Rng }
import ./convoy { Convoy }
import ./motion { Motion, Span }
import ./rows { bit }
import ./samples {
  any_line, any_motions, any_neighbour, any_size, blur_mm, bodies_in, circle, coach, track_of,
}
import ./plain

// Each member's block has up to `most` of its positions in the section.
fn team_in(convoy: Convoy, section: Section, edit blocks: Blocks, most: Int = 1000) -> Team {
  var team = Team {}
  for k, member in convoy.members {
    whole = section.span(member) else continue
    span = Span { ..whole, last: min(whole.first + most - 1, whole.last) }
    team.blocks[k] = u32(blocks.add(member, section.circle.origin, span))
    team.members |= bit(k)
  }

  team
}

fn nearest_section(convoy: Convoy, place: Point) -> Section {
  convoy.sections.min_by(section => section.bound.centre.distance_to(place))
    else panic("a convoy has sections")
}

fn try_screen(edit rng: Rng) {
  line = any_line(edit rng)
  (track, other_track) = (track_of(line), track_of(any_neighbour(edit rng, line)))
  step = any_size(edit rng, 0.5, 10.0)
  (ones, others) =
    (any_motions(edit rng, track, 2, step), any_motions(edit rng, other_track, 2, step))
  if ones.is_empty() or others.is_empty() { return }

  (outer, inner) = (Convoy(ones), Convoy(others))
  section = outer.sections[rng.below(outer.sections.size)]
  other = nearest_section(inner, section.bound.centre)
  var blocks = Blocks(), other_blocks = Blocks(), screen = Screen()
  team = team_in(outer, section, edit blocks)

  // The screen is at its tightest when the inner vehicle has few positions.
  other_team = team_in(inner, other, edit other_blocks, 1 + rng.below(2) * rng.below(40))
  for i in each_lane(team.members) {
    for k in each_lane(other_team.members) {
      block = blocks.at(team.blocks[i])
      passing = bodies_in(inner.members[k], other_blocks.at(other_team.blocks[k]).span)
      for leg in each_lane(block.legs) {
        gap = plain.smallest_body_gap(bodies_in(outer.members[i], block.leg(leg)), passing)
        cutoff = F32(gap + 2.0 * blur_mm)
        screen.set(section, blocks, team, other, other_blocks, other_team, cutoff)
        expect screen.open_legs(i, k, cutoff) & bit(leg) != 0
      }
    }
  }
}

test "a leg that has a gap under the cutoff is left open" (seed: u32) {
  set_time_limit(120s)
  var rng = random.new(Int(seed))
  for _ in 0..30 { try_screen(edit rng) }
}

// Few seeds have such a leg. If the generators change, find another by halving that slack.
test "a leg is left open where its side needs most of its slack" {
  var rng = random.new(4_029_867_268)
  for _ in 0..30 { try_screen(edit rng) }
}

test "on a double curve, no leg is left open once the cutoff is a little under the gap" {
  (track, inner_track) = (track_of(circle(660.0, 2000)), track_of(circle(600.0, 2000)))
  (outer, inner) = (Convoy([Motion(track, coach, 1.0)]), Convoy([Motion(inner_track, coach, 1.0)]))
  section = outer.sections[5]
  other = nearest_section(inner, section.bound.centre)
  var blocks = Blocks(), other_blocks = Blocks(), screen = Screen()
  (team, other_team) =
    (team_in(outer, section, edit blocks), team_in(inner, other, edit other_blocks))
  screen.set(section, blocks, team, other, other_blocks, other_team, 10.0)
  end_radius = ((600.0 * 600.0 - 100.0 * 100.0).sqrt() + 18.0).hypot(140.0)
  gap = (660.0 * 660.0 - 100.0 * 100.0).sqrt() - 18.0 - end_radius
  expect screen.open_legs(0, 0, F32(gap + 0.01)) != 0
  expect screen.open_legs(0, 0, F32(gap - 0.5)) == 0
}
