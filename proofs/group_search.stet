// Why remembering the groups that a subset lacks is as good as remembering the subset.

part of group_search

// Every earlier subset is ruled out, and a chunk is only remembered on the strength of a real
// trial.
spec fn matches_history(
  tried: [Set<Size>],
  groups: Groups,
  left: [Size],
  history: [Trial],
) -> Bool {
  opaque

  (every trial in history { is_ruled_out(trial.subset, groups, left, tried) })
    and every chunk in tried { was_tried(chunk, groups, left, history) }
}

// The sweep only offers groups that can go, has left out no free one, and is closing in on any
// cause.
spec fn is_sound(
  next: GroupSweep?,
  groups: Groups,
  left: [Size],
  tried: [Set<Size>],
  history: [Trial],
  start: [Size],
) -> Bool {
  (if next is some(sweep) { can_drop_from_back(groups, sweep.ahead, left) })
    and cleared_groups_were_tried(groups, left, next, tried)
    and remembers_bisected(tried, next)
    and is_on_course(history, groups, left, next, start)
}

// So a bisection that comes down to one group needs no trial to confirm it.
spec fn remembers_bisected(tried: [Set<Size>], next: GroupSweep?) -> Bool {
  sweep = next else return true
  sweep.bisected().size == 0 or remembers(tried, sweep.bisected())
}

spec fn remembers(tried: [Set<Size>], chunk: [Size]) -> Bool {
  any known in tried { is_same_set(known, chunk) }
}

spec fn is_same_set(known: Set<Size>, chunk: [Size]) -> Bool {
  (every group in known { chunk.has(group) }) and every group in chunk { known.has(group) }
}

// The subset has the changes of the groups that are left, apart from this chunk's.
spec fn lacks_just(subset: [Size], chunk: Set<Size>, groups: Groups, left: [Size]) -> Bool {
  is_in_order(subset, groups.group_of.size)
    and (every group in chunk { left.has(group) })
    and every at, group in groups.group_of {
      subset.has(at) == (left.has(group) and not chunk.has(group))
    }
}

// A subset can't be proposed if it's the whole current set, or it has a change that has been
// dropped, or a remembered chunk stands for it.
spec fn is_ruled_out(subset: [Size], groups: Groups, left: [Size], tried: [Set<Size>]) -> Bool {
  groups.are_members(subset, left)
    or (any at, group in groups.group_of { subset.has(at) and not left.has(group) })
    or any chunk in tried { lacks_just(subset, chunk, groups, left) }
}

spec fn was_tried(chunk: Set<Size>, groups: Groups, left: [Size], history: [Trial]) -> Bool {
  any trial in history {
    lacks_just(trial.subset, chunk, groups, left) and trial.verdict is not :failed
  }
}

// The free groups that the last sweep has passed have each been tried alone, with no failure.
spec fn cleared_groups_were_tried(
  groups: Groups,
  left: [Size],
  sweep: GroupSweep?,
  tried: [Set<Size>],
) -> Bool {
  every group in left {
    if groups.is_free(group, left) and has_cleared(sweep, group) { remembers(tried, [group]) }
  }
}

// What's ahead of the chunk can still be dropped once the chunk has gone, and nothing that's left
// needs the chunk, since a group's needs come before it.
proof fn chunk_can_go(groups: Groups, left: [Size], sweep: GroupSweep, later: [Size]) {
  require groups.is_complete(left), can_drop_from_back(groups, sweep.ahead, left)
  require is_without(later, left, sweep.chunk())
  claim groups.is_complete(later)
  claim can_drop_from_back(groups, sweep.ahead[..sweep.ahead.size - sweep.chunk().size], later)
  claim every group in sweep.chunk() { left.has(group) }
}

// Dropping a chunk that isn't remembered gives a smaller subset, which isn't ruled out.
proof fn unknown_chunk_is_new(
  groups: Groups,
  left: [Size],
  tried: [Set<Size>],
  chunk: [Size],
  later: [Size],
  current: [Size],
  subset: [Size],
) {
  require is_in_order(left, groups.count), chunk.size >= 1, every group in chunk { left.has(group) }
  require is_without(later, left, chunk), not remembers(tried, chunk)
  require groups.are_members(current, left), groups.are_members(subset, later)
  claim not is_ruled_out(subset, groups, left, tried)
  claim subset.size < current.size and every position in subset { current.has(position) }

  prove left.has(chunk[0])

  at = groups.first_member(chunk[0])
  prove current.has(at) and not subset.has(at)
  is_shorter(subset, current, groups.group_of.size, at)
  prove every known in tried {
    if lacks_just(subset, known, groups, left) { is_same_set(known, chunk) }
  } by {
    prove every group in left { known.has(group) == chunk.has(group) } by {
      member = groups.first_member(group)
      prove subset.has(member) == later.has(group)
    }
  }
}

// This is what the earlier memory becomes when a chunk is dropped.
spec fn follows(later: [Set<Size>], earlier: [Set<Size>], dropped: Set<Size>) -> Bool {
  (every was in earlier {
    (any group in dropped { not was.has(group) })
      or any chunk in later { is_rest_of(chunk, was, dropped) }
  })
    and every chunk in later {
      any was in earlier { is_rest_of(chunk, was, dropped) }
    }
}

spec fn is_rest_of(chunk: Set<Size>, was: Set<Size>, dropped: Set<Size>) -> Bool {
  (every group in dropped { was.has(group) })
    and (every group in chunk { was.has(group) and not dropped.has(group) })
    and every group in was { chunk.has(group) or dropped.has(group) }
}

proof fn pass_keeps_memory(
  before: GroupSearch,
  listed: [Size],
  chunk: Set<Size>,
  rest: [Size],
  trial: Trial,
) {
  spec groups = before.groups
  spec left = before.left
  spec tried = before.tried
  spec history = before.history

  require is_same_set(chunk, listed), every group in listed { left.has(group) }
  require is_without(rest, left, listed),
    groups.are_members(trial.subset, rest),
    trial.verdict is not :failed

  claim matches_history(tried + [chunk], groups, left, history + [trial])
  claim remembers(tried + [chunk], listed)

  prove lacks_just(trial.subset, chunk, groups, left)
}

proof fn drop_keeps_memory(
  before: GroupSearch,
  listed: [Size],
  dropped: Set<Size>,
  later: [Size],
  tried: [Set<Size>],
  subset: [Size],
) {
  spec groups = before.groups
  spec left = before.left
  spec earlier = before.tried
  spec history = before.history

  require is_same_set(dropped, listed), listed.size >= 1, every group in listed { left.has(group) }
  require is_in_order(left, groups.count),
    is_without(later, left, listed),
    groups.are_members(subset, later)
  require follows(tried, earlier, dropped)

  claim matches_history(tried, groups, later, history + [Trial { subset, verdict: :failed }])

  prove dropped.has(listed[0])
  prove is_without(later, left, dropped.keys())
  prove every trial in history { is_ruled_out(trial.subset, groups, later, tried) } by {
    stays_ruled_out(groups, left, later, dropped, earlier, tried, trial.subset)
  }

  prove every chunk in tried { was_tried(chunk, groups, later, history) } by {
    prove every was in earlier {
      if is_rest_of(chunk, was, dropped) { was_tried(chunk, groups, later, history) }
    } by {
      stays_tried(groups, left, later, dropped, was, chunk, history)
    }
  }
}

proof fn drop_keeps_bisected(
  earlier: [Set<Size>],
  tried: [Set<Size>],
  dropped: Set<Size>,
  sweep: GroupSweep,
  next: GroupSweep?,
  count: Int,
) {
  require is_in_order(sweep.ahead, count), is_same_set(dropped, sweep.chunk())
  require follows(tried, earlier, dropped), remembers_bisected(earlier, some(sweep))
  require if next is some(later) and later.bisected().size > 0 {
    later.bisected() + sweep.chunk() == sweep.bisected()
  }

  claim remembers_bisected(tried, next)

  later = next else return
  if later.bisected().size == 0 { return }
  front_is_without_back(later.bisected(), sweep.chunk(), sweep.bisected(), count)
  prove every was in earlier {
    if is_same_set(was, sweep.bisected()) {
      any chunk in tried {
        is_rest_of(chunk, was, dropped) and is_same_set(chunk, later.bisected())
      }
    }
  }
}

// A chunk that's shortened stands for the same subset.
proof fn shortening_keeps_subset(
  groups: Groups,
  left: [Size],
  later: [Size],
  dropped: Set<Size>,
  was: Set<Size>,
  chunk: Set<Size>,
  subset: [Size],
) {
  require is_without(later, left, dropped.keys()), is_rest_of(chunk, was, dropped)
  require lacks_just(subset, was, groups, left)
  claim lacks_just(subset, chunk, groups, later)
}

// A subset that's ruled out stays so after a drop.
proof fn stays_ruled_out(
  groups: Groups,
  left: [Size],
  later: [Size],
  dropped: Set<Size>,
  earlier: [Set<Size>],
  tried: [Set<Size>],
  subset: [Size],
) {
  require is_in_order(left, groups.count), is_without(later, left, dropped.keys())
  require dropped.size >= 1, every group in dropped { left.has(group) }
  require follows(tried, earlier, dropped), is_ruled_out(subset, groups, left, earlier)
  claim is_ruled_out(subset, groups, later, tried)

  prove every group in dropped {
    groups.group_of[groups.first_member(group)] == group and not later.has(group)
  }

  prove every was in earlier {
    if lacks_just(subset, was, groups, left) { is_ruled_out(subset, groups, later, tried) }
  } by {
    prove every chunk in tried {
      if is_rest_of(chunk, was, dropped) { lacks_just(subset, chunk, groups, later) }
    } by {
      shortening_keeps_subset(groups, left, later, dropped, was, chunk, subset)
    }
  }
}

// After a drop, each remembered chunk stands for a subset that one stood for before.
proof fn stays_tried(
  groups: Groups,
  left: [Size],
  later: [Size],
  dropped: Set<Size>,
  was: Set<Size>,
  chunk: Set<Size>,
  history: [Trial],
) {
  require is_without(later, left, dropped.keys()), is_rest_of(chunk, was, dropped)
  require was_tried(was, groups, left, history)
  claim was_tried(chunk, groups, later, history)

  prove every trial in history {
    if lacks_just(trial.subset, was, groups, left) {
      lacks_just(trial.subset, chunk, groups, later)
    }
  } by {
    shortening_keeps_subset(groups, left, later, dropped, was, chunk, trial.subset)
  }
}

proof fn remembered_group_was_tried(
  groups: Groups,
  left: [Size],
  current: [Size],
  tried: [Set<Size>],
  history: [Trial],
  change: Size,
) {
  require groups.are_members(current, left), change < groups.group_of.size
  require remembers(tried, [groups.group_of[change]])
  require every chunk in tried { was_tried(chunk, groups, left, history) }
  claim any trial in history {
    groups.ties().lacks_group(trial.subset, change, current) and trial.verdict is not :failed
  }
}

proof fn free_groups_were_tried(search: GroupSearch) {
  require search.sweep is none
  claim search.groups.ties().is_minimal(search.current, search.history)

  prove every change in search.current {
    if search.groups.ties().is_free(change, search.current) {
      any trial in search.history {
        search.groups.ties().lacks_group(trial.subset, change, search.current)
          and trial.verdict is not :failed
      }
    }
  } by {
    members_of_free_groups_are_free(search.groups, search.left, search.current, change)
    remembered_group_was_tried(
      search.groups, search.left, search.current, search.tried, search.history, change,
    )
  }
}
