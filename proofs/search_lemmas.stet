// Why it's best for each tender in turn to take as many machines as it can.

part of tending

// A group's workload can be read from the line's running totals.
proof fn workload_from_totals(machines: [Times], first: Int, end: Int) {
  require 0 <= first < end <= machines.size

  spec way_out = walk_of(machines[..end - 1]) - walk_of(machines[..first])
  claim workload_between(machines, first, end)
    == work_of(machines[..end])
      - work_of(machines[..first])
      + way_out
      + min(way_out, walk_of(machines) - way_out)
}

// A tender that can serve a group can serve any part of it.
proof fn part_is_no_harder(
  machines: [Times],
  first: Int,
  end: Int,
  part_first: Int,
  part_end: Int,
  pace: Int,
) {
  claim if can_serve(machines, first, end, pace) and first <= part_first < part_end <= end {
    can_serve(machines, part_first, part_end, pace)
  }

  if can_serve(machines, first, end, pace) and first <= part_first < part_end <= end {
    // The part has no more work and no longer a way out. Its walking is twice its way out, or the
    // whole route if that's less, so that's no longer either.
    workload_from_totals(machines, first, end)
    workload_from_totals(machines, part_first, part_end)
  }
}

// If a split's groups are all full, no other split gets further with as many tenders.
proof fn full_split_stays_ahead(
  full: [Size],
  other: [Size],
  machines: [Times],
  pace: Int,
  at: Int,
) {
  require is_split(full, machines, pace),
    is_full(full, machines, pace),
    is_split(other, machines, pace)
  require 0 <= at < full.size
  claim at < other.size and other[at] <= full[at]
  decreases at

  if at > 0 {
    full_split_stays_ahead(full, other, machines, pace, at - 1)
    part_is_no_harder(machines, other[at - 1], other[at], full[at - 1], full[at] + 1, pace)
  }
}

// So none covers the line with fewer.
proof fn full_split_is_smallest(full: [Size], machines: [Times], pace: Int) {
  require is_split(full, machines, pace), is_full(full, machines, pace)
  claim not can_keep(machines, full.size - 2, pace)
  claim every other: List<Size> {
    if is_split(other, machines, pace) {
      every at in 0..full.size { at < other.size and other[at] <= full[at] }
    }
  }

  prove every other: List<Size> {
    if is_split(other, machines, pace) {
      every at in 0..full.size { at < other.size and other[at] <= full[at] }
    }
  } by {
    prove every at in 0..full.size { at < other.size and other[at] <= full[at] } by {
      full_split_stays_ahead(full, other, machines, pace, at)
    }
  }
}
