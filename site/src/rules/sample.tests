// The sample's fragments, traced again at other places on their sheets.
import json
import random

import ./piece { Placement }
import ./study { from_json }
import ./survey { Offer, Survey }

fn offers_when_moved(id: u32, down_mm: Int) -> List<Offer> {
  var sample = study()
  sample.lift(id)
  for edit point in sample.fragments[id - 1].tracing.outline { point.y += down_mm }
  Survey(sample).entry(id)?.offers else []
}

fn is_within(pose: Pose, goal: Pose, across: Int, along: Int) -> Bool {
  pose.is_turned == goal.is_turned
    and (pose.x - goal.x).abs() <= across
    and (pose.y - goal.y).abs() <= along
}

test "T-06 is offered where it came from, wherever it's drawn on its sheet" {
  offers = offers_when_moved(6, each(1..=4))
  expect offers.size == 1 and is_within(offers[0].piece.pose, Pose { y: 53 }, 0, 1)
  expect not offers[0].close_fits.is_empty()
}

test "T-05 and T-04 keep their true positions when they're drawn 1 mm further down" {
  expect offers_when_moved(5, 1).any(it => is_within(it.piece.pose, Pose { x: 41, y: 30 }, 0, 1))
  expect offers_when_moved(4, 1).map(it => (it.piece.pose, it.difference))
    == [(Pose { x: 67 }, 0), (Pose { x: 99 }, 0)]
}

fn goes_back_together(seed: u64) -> Bool {
  var dice = random.new(seed), sample = Study { title: "Moved", fragments: [] }
  for id in u32(1)..=9 {
    remnant = Remnant { ..remnant_of(parts[id - 1]), moved: (dice.below(5), dice.below(5)) }
    sample.record(remnant.fragment(id, "T-{id}"))
    goal = true_pose(id)
    offered = Survey(sample).entry(id)?.offers.map(offer => offer.piece.pose) else []
    near: List<Pose> = if id == 1 {
      [goal]
    } else {
      offered.filter(it => is_within(it, goal, 1, 4))
    }

    pose = near.min_by(it => (it.x - goal.x).abs() + (it.y - goal.y).abs()) else return false
    sample.place(id, pose)
  }

  sample.placements.size == 9
}

test "with every outline moved by up to 4 mm, the sample goes back together in 3 tries of 4" {
  set_time_limit(120s)
  expect List.filled_by(20, seed => goes_back_together(u64(seed))).count(it => it) >= 15
}

test "the sample that was saved before there was fray opens as it was" {
  var saved = study()
  saved.placements = [(1, 0, 0), (2, 0, 28), (3, 0, 57), (4, 67, 0), (6, 0, 53)].map(
    ((id, x, y)) => { Placement { id: u32(id), pose: Pose { x, y } } }
  )

  saved.set_tick(6, 2, true)
  expect saved.ticks.size == 1 and from_json(json.encode(saved))?.mended() == saved
  expect Survey(saved).firm_pieces().map(piece => piece.id) == [1, 2, 3, 6]
}
