// Terms that only serve the proofs about groups, tallies and rankings.

part of fitting

spec fn Model.are_placements(self, query: Str, item: Str, placements: Placements) -> Bool {
  were_all_shown(placements, @group_tops.size) and every position: Int {
    @log.counts_at(query, item, position) == (placements.get(position) else Counts {})
  }
}

spec fn Model.is_spot_of(self, placements: Placements, spot: Spot) -> Bool {
  placements.get(spot.position) == spot.counts and @is_in(spot.position, spot.group)
}

// Whether these are the item's spots in a group, each once.
spec fn Model.are_spots_in(self, placements: Placements, group: Int, spots: [Spot]) -> Bool {
  spots.size > 0
    and spots.all_distinct(spot => spot.position)
    and (every spot in spots { @is_spot_of(placements, spot) and spot.group == group })
    and every position, _ in placements {
      if @is_in(position, group) {
        any spot in spots { spot.position == position }
      }
    }
}

// Whether the item was shown in the tally's group, and the tally has just its counts from there.
spec fn Model.is_exact_tally(self, query: Str, item: Str, tally: Tally) -> Bool {
  @was_shown_in(query, item, tally.group)
    and @log.adds_up_to(tally.counts, query, item, position => @is_in(position, tally.group))
    and every spot in tally.spots { @is_in(spot.position, tally.group) }
}

// Whether these are just the estimates of one group, with each item once.
spec fn is_group_of(estimates: [Estimate], group: Int, members: [Estimate]) -> Bool {
  members.size > 0
    and members.all_distinct(member => member.item)
    and (every member in members {
      member.group == group and any estimate in estimates { identical(estimate, member) }
    })
    and every estimate in estimates {
      if estimate.group == group {
        any member in members { member.item == estimate.item }
      }
    }
}

// Whether these are a group's positions, from the top down.
spec fn Model.are_members(self, top: Int, members: [Int]) -> Bool {
  members.size > 0
    and (every position in members { @is_in(position, top) })
    and (every position in 1..=@group_tops.size {
      if @is_in(position, top) { members.has(position) }
    })
    and is_rising(members)
}

spec fn is_rising(positions: [Int]) -> Bool {
  every at in 0..positions.size {
    every above in 0..at { positions[above] < positions[at] }
  }
}

// Whether each of the positions is filed once under its own group, in order, and nothing else is.
spec fn Model.is_split(self, positions: [Int], by_group: Map<Size, List<Int>>) -> Bool {
  (every top, members in by_group {
    members.size > 0
      and is_rising(members)
      and every member in members { @is_in(member, top) and positions.has(member) }
  })
    and every position in positions {
      1 <= position <= @group_tops.size
        and by_group.get(@group_tops[position - 1]) is some(members)
        and members.has(position)
    }
}

proof fn chances_follow_scores(ranked: [Estimate]) {
  require is_best_first(ranked)
  require every estimate in ranked { estimate.chance == min(F64(estimate.score), 1.0) }

  claim have_falling_chances(ranked)

  prove every at in 0..ranked.size {
    every above in 0..at { ranked[above].chance >= least_tie(ranked[at].chance) }
  }
}
