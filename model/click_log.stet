// Exact counts of what was shown and clicked. Positions start at 1, at the top of a list.

part lemmas/totals

pub data Counts { impressions: Int = 0, clicks: Int = 0 } where 0 <= clicks <= impressions

// One item's counts for one query, at each position where it was shown.
pub type Placements = Map<Int, Counts>

// Its size depends on how many different queries, items and positions it has seen, and not on how
// many lists.
pub type ClickLog {
  pub readonly queries: Map<Text, Map<Text, Placements>>,
  // The totals over all queries, from the top position down.
  pub readonly positions: List<Counts>,
}
  // It has entries only for what was really shown.
  claim every _, items in @queries {
    every _, placements in items { were_all_shown(placements, @positions.size) }
  }

  claim every counts in @positions { counts.impressions > 0 }

// A click was given for a position that its list doesn't have.
pub data NoSuchPosition { position: Int, list_size: Size }

NoSuchPosition is Shown {
  fn text(self) -> Text {
    "a click at position {@position} isn't in a list of {@list_size} (the top position is 1)"
  }
}

pub fn ClickLog.new() -> ClickLog {
  claim result.queries.is_empty() and result.positions.is_empty()

  ClickLog { queries: Map(), positions: [] }
}

// Records one list that was shown for a query, top item first, and the positions that were clicked.
pub fn ClickLog.record(edit self, query: Str, shown: [Str], clicked: [Int]) fails NoSuchPosition {
  claim fails == clicked.any(position => position < 1 or position > shown.size)
  claim if fails { identical(self, old self) }

  claim if succeeds { has_counted(old self, self, query, shown, clicked) }

  is_clicked = mark_clicks(clicked, shown.size)
  for at, item in shown {
    invariant has_counted(old self, self, query, shown[..at], clicked)

    @count_showing(query, item, at + 1, is_clicked[at])
  }
}

fn mark_clicks(clicked: [Int], list_size: Size) -> List<Bool> {
  claim fails == clicked.any(position => position < 1 or position > list_size)
  claim if succeeds {
    result.size == list_size and every at in 0..list_size { result[at] == clicked.has(at + 1) }
  }

  var is_clicked = List.filled(list_size, false)
  for position in clicked {
    if position < 1 or position > list_size { fail NoSuchPosition { position, list_size } }
    is_clicked[position - 1] = true
  }

  is_clicked
}

fn ClickLog.count_showing(edit self, query: Str, item: Str, position: Int, is_clicked: Bool) {
  require 1 <= position <= @positions.size + 1

  claim @positions.size == max(old @positions.size, position)
  claim every other_query: Text, other_item: Text, other: Int {
    has_grown(
      (old self).counts_at(other_query, other_item, other),
      @counts_at(other_query, other_item, other),
      other_query == query and other_item == item and other == position,
      is_clicked,
    )
  }

  claim every other: Int {
    has_grown(
      (old self).position_counts(other),
      @position_counts(other),
      other == position,
      is_clicked,
    )
  }

  if position > @positions.size { @positions.push(Counts {}) }
  @positions[position - 1].add_showing(is_clicked)

  edit placements = @queries.get_or_insert(query, Map()).get_or_insert(item, Map())
  placements.get_or_insert(position, Counts {}).add_showing(is_clicked)
}

fn Counts.add_showing(edit self, is_clicked: Bool) {
  self = Counts { impressions: @impressions + 1, clicks: @clicks + Int(is_clicked) }
}

// How often an item was shown and clicked for a query, at one position.
pub fn ClickLog.counts_at(self, query: Str, item: Str, position: Int) -> Counts {
  placements = @placements(query, item) else return Counts {}
  placements.get(position) else Counts {}
}

// How often an item was shown and clicked for a query, at all positions together.
pub fn ClickLog.counts(self, query: Str, item: Str) -> Counts {
  claim @adds_up_to(result, query, item, _ => true)

  placements = @placements(query, item) else return Counts {}
  sum = total(placements.values(), counts => counts)
  proof total_is_exact(self, query, item, _ => true, placements.keys(), placements.values(), sum)
  sum
}

// How often a position was shown and clicked, whatever the query and the item.
pub fn ClickLog.position_counts(self, position: Int) -> Counts {
  if 1 <= position <= @positions.size { @positions[position - 1] } else { Counts {} }
}

// Returns none if the item was never shown for the query.
internal fn ClickLog.placements(self, query: Str, item: Str) -> read Placements? {
  items = try @queries.get(query)
  items.get(item)
}

internal fn total<T: Any>(parts: [T], counts_of: fn(T) -> Counts) -> Counts {
  Counts {
    impressions: parts.sum(part => counts_of(part).impressions),
    clicks: parts.sum(part => counts_of(part).clicks),
  }
}

// Whether `sum` is just the item's counts added together, over the positions that are included.
pub spec fn ClickLog.adds_up_to(
  self,
  sum: Counts,
  query: Str,
  item: Str,
  is_included: fn(Int) -> Bool,
) -> Bool {
  positions = range_list(1, @positions.size + 1)
  sum.impressions
      == positions.sum(position => @included_counts(query, item, position, is_included).impressions)
    and sum.clicks
      == positions.sum(position => @included_counts(query, item, position, is_included).clicks)
}

// The item's counts at a position, or zeros if that position isn't included.
pub spec fn ClickLog.included_counts(
  self,
  query: Str,
  item: Str,
  position: Int,
  is_included: fn(Int) -> Bool,
) -> Counts {
  if 1 <= position <= @positions.size and is_included(position) {
    @counts_at(query, item, position)
  } else {
    Counts {}
  }
}

pub spec fn were_all_shown(placements: Placements, longest_list: Int) -> Bool {
  placements.size > 0 and every position, counts in placements {
    1 <= position <= longest_list and counts.impressions > 0
  }
}

// Whether each item of a list was counted once where it was shown, and no other count changed.
spec fn has_counted(
  before: ClickLog,
  after: ClickLog,
  query: Str,
  shown: [Str],
  clicked: [Int],
) -> Bool {
  (every any_query: Text, item: Text, position: Int {
    has_grown(
      before.counts_at(any_query, item, position),
      after.counts_at(any_query, item, position),
      any_query == query and 1 <= position <= shown.size and shown[position - 1] == item,
      clicked.has(position),
    )
  })
    and every position: Int {
      has_grown(
        before.position_counts(position),
        after.position_counts(position),
        1 <= position <= shown.size,
        clicked.has(position),
      )
    }
}

// Whether the counts went up by exactly one showing if there was one, and otherwise stayed put.
spec fn has_grown(before: Counts, after: Counts, was_shown: Bool, was_clicked: Bool) -> Bool {
  after.impressions == before.impressions + Int(was_shown)
    and after.clicks == before.clicks + Int(was_shown and was_clicked)
}
