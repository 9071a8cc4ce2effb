// The memory and the work that an index takes.

import emission { Index }
import sim
import tasks
import ./costs { PeakAllowance, Shape, line_count, one_pass_limit }
import ./layouts { Layout }

// Builds an index and asks it for one peak. It fails if that goes over a limit.
fn build_within(limits: tasks.Limits, catalogues: [List<Int>]) {
  _ = tasks.isolated(limits, f: () => Index(catalogues).nearest(0).size)
}

// Unlike the claim on `numbers_kept`, this sees every field, spare room, and what's only used while
// building.
test "memory is in proportion to the lines and the catalogues" {
  (layout, bytes_per_line) = each((Layout.compact, 12), (Layout.wide, 28))
  catalogues = each(Shape.all).catalogues(layout)
  memory = bytes_per_line * line_count(catalogues) + 128 * catalogues.size
  expect build_within(tasks.Limits { memory }, catalogues) succeeds
}

test "the work of building is in proportion to the lines and the catalogues" {
  catalogues = each(Shape.all).catalogues(each(Layout.all))
  expect build_within(one_pass_limit(catalogues), catalogues) succeeds
}

// The claims count only the top search and the blocks. This counts all of a query's work, and a
// binary search of each catalogue would take it well over the limit.
test "the work of a query is in proportion to the catalogues, however many lines there are" {
  layout = each(Layout.all)
  catalogues = each(Shape.all).catalogues(layout)
  index = Index(catalogues)
  peaks = List.filled_by(20, i => layout.unit * ((1 << i) - 2))
  limits = PeakAllowance { fixed: 3000, per_catalogue: 130 }.limit(peaks.size, catalogues.size)
  expect tasks.isolated(limits, f: () => peaks.sum(peak => index.nearest(peak).size))
    == peaks.size * catalogues.size
}

test "a build that goes over either limit is noticed" {
  sim.allow_panics(1)
  limits = each(tasks.Limits { memory: 1 << 20 }, tasks.Limits { cpu: :total(1ms) })
  expect build_within(limits, Shape.few.catalogues(:compact)) fails tasks.StopReport { .. }
}
