// Works out how much memory a grouping takes, before any of it is allocated.
import ./board { Board }
import ./database
import ./footprints
import ./grouping
import ./layout
import ./orders { GroupSize, max_group_size }
import ./shapes
import ./tables { Grouping }
import ./twins

// `bytes` is the most that the tables take at once, which is while they're being built.
pub type Plan { pub readonly groups: Grouping, pub readonly bytes: Int }

pub type Misfit = needs_at_least(bytes: Int) | too_many_shapes(size: Int)

pub fn Plan.new(board: Board, take groups: Grouping, limit: Int) -> Plan {
  claim if succeeds { result.bytes <= limit }

  sizes = groups.map(group => GroupSize(group.size))
  var built = List<GroupSize>()
  for group, twin in twins.find(board, groups) {
    if twin is none { built.push(sizes[group]) }
  }

  Plan { groups, bytes: bytes_needed(board, sizes, built, limit) }
}

// Returns a plan for each size of group that fits, from the smallest up. It fails if none does.
// A group that nearly fills a board has few footprints, so it may fit where a smaller one doesn't.
pub fn all_that_fit(board: Board, limit: Int) -> List<Plan> {
  claim if succeeds {
    result.size > 0 and every plan in result { plan.bytes <= limit }
  }

  var plans: List<Plan> = [for_size(board, 1, limit)]
  for full_size in 2..=min(max_group_size, board.tiles().size) {
    plan = for_size(board, full_size, limit) catch _ { continue }
    plans.push(plan)
  }

  plans
}

fn for_size(board: Board, full_size: GroupSize, limit: Int) -> Plan {
  claim if succeeds { result.bytes <= limit }

  sizes = grouping.sizes_for(board.tiles().size, full_size)

  // Choosing groups takes time and memory for every pair of cells, so it's left until last. Without
  // twins, the sizes alone say what the tables need.
  if full_size < twins.min_size {
    bytes = bytes_needed(board, sizes, sizes, limit)
    return Plan { groups: grouping.patches(board, sizes), bytes }
  }

  // Even with twins, there's a table of each size.
  at_least = total_bytes(board, sizes, Set.of(sizes).keys(), size => count_footprints(board, size))
  if at_least > limit { fail Misfit.needs_at_least(at_least) }
  Plan.new(board, grouping.patches(board, sizes), limit)
}

fn bytes_needed(board: Board, sizes: [GroupSize], built: [GroupSize], limit: Int) -> Int {
  claim if succeeds { result <= limit }

  // Counting shapes takes time, so it first tries the footprints, each of which has at least one.
  at_least = total_bytes(board, sizes, built, size => count_footprints(board, size))
  if at_least > limit { fail Misfit.needs_at_least(at_least) }

  bytes = total_bytes(board, sizes, built, size => count_shapes(board, size))
  if bytes > limit { fail Misfit.needs_at_least(bytes) }
  bytes
}

// Groups of one size share an index, and one database is built at a time. The layout comes after.
// `built` has the size of each group that isn't a twin.
fn total_bytes(
  board: Board,
  sizes: [GroupSize],
  built: [GroupSize],
  count: fn(GroupSize) -> Size fails Misfit,
) -> Int {
  var kept = 0, scratch = 0
  for size in Set.of(sizes) {
    (cells, shape_count) = (board.cell_count(), count(size))
    kept += orders.bytes_for(size)
    kept += shapes.bytes_for(cells, size, count_footprints(board, size), shape_count)
    kept += built.count(each => each == size) * 4 * database.words_for(size, shape_count)
    scratch = max(scratch, database.scratch_bytes_for(size, shape_count))
  }

  kept + max(scratch, layout.bytes_for(board, sizes))
}

fn count_footprints(board: Board, size: GroupSize) -> Size {
  footprints.count_for(board.cell_count(), size) else fail Misfit.too_many_shapes(size)
}

fn count_shapes(board: Board, size: GroupSize) -> Size {
  count = shapes.count(board, size)
  if count > footprints.max_count { fail Misfit.too_many_shapes(size) }
  count
}
