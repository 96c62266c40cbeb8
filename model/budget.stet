// How much work a fit may do, and so when a question needs the solver.
//
// A network answers quickly, but long edges make it slow to build. So a fit chooses a `max_span`,
// the longest edge that it can afford. An item with a longer edge is called wide.
//
// - If no item is wide, no question needs the solver. That's the ordinary case.
// - Otherwise the network only gives an upper bound on a doubt. Each range then needs a pass of the
//   solver, and so does each verdict that's too close for the bound to settle.
// - If many verdicts among the top positions would, the fit solves for those in advance. Then a
//   question needs the solver only if it involves a lower position, or an item shown at one.

part of curve

// These count the steps of building and folding a network, for each cell of the shared items.
//
// Each round builds a network, which should cost no more than a few passes over the items.
const round_steps_per_cell = 8.0

// The doubts' network is built once. With every edge in it, it's worth about as much time as the
// rest of the fit. With just some of them, it's worth less.
const full_network_steps_per_cell = 512.0
const partial_network_steps_per_cell = 128.0

// However small the log, having every edge is worth this many steps, or about a tenth of a second.
const least_full_network_steps = 2e8

// How many of the top positions may be solved for in advance. Most lists that are served have about
// this many items.
const page_size = 10

// Doing that takes a pass for each of them, so it has to be expected to save this many.
const least_passes_saved = 100.0

fn span_for_rounds(items: [SharedItem], position_count: Size) -> Int {
  affordable_span(items, position_count, steps: round_steps_per_cell * cell_count(items))
}

fn span_for_doubts(items: [SharedItem], position_count: Size) -> Int {
  cells = cell_count(items)
  full_steps = max(full_network_steps_per_cell * cells, least_full_network_steps)
  span = affordable_span(items, position_count, full_steps)
  if span == position_count { return span }
  affordable_span(items, position_count, steps: partial_network_steps_per_cell * cells)
}

// `variance_bound` is a top position's, against the top of its group. It's tiny unless it's mainly
// wide items that join the two, and it's roughly the chance that a query's verdict needs the
// solver.
fn is_worth_solving_in_advance(query_count: Size, variance_bound: F64) -> Bool {
  F64(query_count) * min(variance_bound, 1.0) >= least_passes_saved
}

// How long a network's edges can be, if building and folding it may take this many steps. It's the
// number of positions if all the edges can be had.
fn affordable_span(items: [SharedItem], position_count: Size, steps: F64) -> Int {
  var reaches = List.filled(position_count, 0)
  for item in items {
    bottom = item.cells[0].index + item.span()
    for cell in item.cells {
      reaches[cell.index] = max(reaches[cell.index], bottom - cell.index)
    }
  }

  var max_span: Int = position_count
  loop {
    folding = fold_cost(reaches.map(reach => min(reach, max_span)))
    if folding + items.sum(item => item.edge_count(max_span)) <= steps { return max_span }
    max_span = next_span_to_try(max_span)
  }
}

// Each try goes over all the items. Cutting a quarter keeps the tries few, and wastes little span.
fn next_span_to_try(span: Int) -> Int { span * 3 / 4 }

// Roughly how many edges `add_edges` adds.
fn SharedItem.edge_count(self, max_span: Int) -> F64 {
  F64(@cells.size).powi(2) * min(F64(max_span) / F64(@span()), 0.5)
}

fn cell_count(items: [SharedItem]) -> F64 { F64(items.sum(item => item.cells.size)) }
