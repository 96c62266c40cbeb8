// An item's counts, group by group. Its estimates and its standings are both made from these.

part of fitting

// An item's counts at one position, and that position's group.
data Spot { group: Size, position: Int, counts: Counts }

// An item's spots in one group, from the top down, and the total of their counts.
data Tally { group: Size, spots: List<Spot>, counts: Counts }

// One tally for each group that the item was shown in, from the top group down.
fn Model.tallies(self, query: Str, item: Str, placements: Placements) -> List<Tally> {
  proved require @are_placements(query, item, placements)

  claim result.size > 0
  claim every tally in result { @is_exact_tally(query, item, tally) }
  claim every position, _ in placements {
    any tally in result { @is_in(position, tally.group) }
  }

  claim every at in 0..result.size {
    every above in 0..at { result[above].group < result[at].group }
  }

  spots = @sorted_spots(placements)
  var tallies = List<Tally>(), start: Size = 0
  for at, spot in spots {
    // The spots from `start` are those of one group, and all before them are tallied.
    invariant start <= at and (at < spots.size or start == at)
    invariant if at < spots.size {
      every other in 0..at { (other >= start) == (spots[other].group == spots[at].group) }
    }

    invariant every done in 0..start {
      any tally in tallies { tally.group == spots[done].group }
    }

    invariant if at < spots.size {
      every tally in tallies { tally.group < spots[at].group }
    }

    if spots.get(at + 1) is some(next) and next.group == spot.group { continue }
    tallies.push(@tally(query, item, placements, spot.group, spots[start..at + 1]))
    start = at + 1
  }

  tallies
}

// Where an item was shown, with each group's spots together. Going from the top down within a group
// makes the sums round the same way, whatever order the lists were recorded in.
fn Model.sorted_spots(self, placements: Placements) -> List<Spot> {
  proved require were_all_shown(placements, @group_tops.size)

  claim result.size > 0 and result.all_distinct(spot => spot.position)
  claim every spot in result { @is_spot_of(placements, spot) }

  claim every position, _ in placements {
    any spot in result { spot.position == position }
  }

  claim every at in 0..result.size {
    every above in 0..at { result[above].group <= result[at].group }
  }

  var spots = List<Spot>()
  spots.reserve(placements.size)
  for position, counts in placements {
    invariant spots.all_distinct(spot => spot.position)

    spots.push(Spot { group: @group_tops[position - 1], position, counts })
  }

  spots.sort_by_int(spot => spot.position)
  spots.sort_by_int(spot => spot.group)
  spots
}

fn Model.tally(
  self,
  _query: Str,
  _item: Str,
  _placements: Placements,
  group: Size,
  spots: [Spot],
) -> Tally {
  proved require @are_placements(_query, _item, _placements)
  proved require @are_spots_in(_placements, group, spots)

  claim result.group == group and @is_exact_tally(_query, _item, result)

  counts = total(spots, spot => spot.counts)
  spec positions = spots.map(spot => spot.position)

  proof total_is_exact(
    @log,
    _query,
    _item,
    position => @is_in(position, group),
    positions,
    spots.map(spot => spot.counts),
    counts,
  )
  prove @log.counts_at(_query, _item, positions[0]).impressions > 0 and @is_in(positions[0], group)
  Tally { group, spots, counts }
}
