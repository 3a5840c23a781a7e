// Sorts the changes into groups, and answers questions about which groups need which.
//
// Changes that need each other, directly or through others, form a group, and any other change is a
// group by itself. The groups are numbered from 0, so that each comes after all those that it
// needs. A set of groups is a list of their numbers, in ascending order.
//
// The questions that come up in each trial only cost as much as the set that they're about, and
// that set's needs, however long the full list is.

part proofs/groups

import graph { Graph }
import ./given { Need, are_all_inside, are_needs_inside }
import ./marks { Marks, flags }
import ./positions { all_below, are_below, is_in_order, sorted_set_below }
import ./ties { Ties, has_what_it_needs }

// A need between two different groups.
data Link { from: Size, to: Size } where to < from

pub type Groups {
  pub readonly count: Size,
  // The group of the change at each position.
  pub readonly group_of: List<Size>,
  // The links are in order of the group that they're from.
  links: List<Link>,
  // Where each group's links begin, and then where the last group's end.
  first_link: List<Size>,
  // The groups that have a kept change.
  pub readonly kept: List<Size>,
  given_needs: ProofOnly<List<Need>>,
  given_kept: ProofOnly<List<Int>>,
}
  claim @count <= @group_of.size and @count <= 1 << 30
  claim are_below(@group_of, @count) and are_below(@kept, @count)
  claim every group in 0..@count { @group_of.has(group) }
  claim @stands_for(@given_needs, @given_kept)
  claim are_first_links(@first_link, @links, @count)

pub fn Groups.find(size: Size, needs: [Need], kept: [Int]) -> Groups {
  proved require are_all_inside(needs, kept, size)
  claim result.group_of.size == size and result.ties().needs == needs and result.ties().kept == kept

  (count, group_of) = number_groups(size, needs)
  links = links_between(group_of, needs)
  Groups {
    count,
    first_link: first_links(links, count),
    links,
    kept: kept.map(at => group_of[at]),
    group_of,
    given_needs: proof_only(needs),
    given_kept: proof_only(kept),
  }
}

// Returns the number of groups, and each change's group.
fn number_groups(size: Size, needs: [Need]) -> (Size, List<Size>) {
  proved require are_needs_inside(needs, size)
  claim result.1.size == size and result.0 <= size and result.0 <= 1 << 30
  claim are_below(result.1, result.0) and every group in 0..result.0 { result.1.has(group) }
  claim every need in needs { result.1[need.0] >= result.1[need.1] }

  whole = Graph.from_edges(size, needs) else panic("there are at most 2^30 changes and needs")
  components = whole.strongly_connected_components()
  group_of = components.labels.map(label => Size(label))

  // The library doesn't prove that it uses every number, or that it numbers the groups in order.
  if flags(group_of, components.count).has(false) { panic("every group has a change") }
  if needs.any(need => group_of[need.0] < group_of[need.1]) {
    panic("a group comes after those that it needs")
  }

  (components.count, group_of)
}

fn links_between(group_of: [Size], needs: [Need]) -> List<Link> {
  proved require are_needs_inside(needs, group_of.size)
  proved require every need in needs { group_of[need.0] >= group_of[need.1] }
  claim are_links_for(result, needs, group_of) and are_earliest_first(result)

  var links = List<Link>()
  for at, need in needs {
    // The links so far are those of the needs so far.
    invariant are_links_for(links, needs[..at], group_of)

    (from, to) = (group_of[need.0], group_of[need.1])
    if from > to { links.push(Link { from, to }) }
  }

  links.sort_by_int(link => link.from)
  links
}

fn first_links(links: [Link], count: Size) -> List<Size> {
  proved require are_earliest_first(links), count <= 1 << 30
  claim are_first_links(result, links, count)

  List<Size>.filled_by(count + 1, group => links.partition_point(link => link.from < group))
}

// Returns the positions of the changes in these groups, in their original order. They all have to
// be in `among`.
pub fn Groups.members(self, set: [Size], among: [Size]) -> List<Size> {
  proved require are_below(set, @count), is_in_order(among, @group_of.size)
  proved require every at in 0..@group_of.size {
    if set.has(@group_of[at]) { among.has(at) }
  }

  claim @are_members(result, set) and result.size <= among.size

  in_set = Marks.of(set, @count, lookups: among.size)
  found = among.filter(at => in_set.has(@group_of[at]))

  // The filter keeps the order, and the marks stand for the set.
  prove is_in_order(found, @group_of.size)
  prove every at in among { found.has(at) == set.has(@group_of[at]) }
  found
}

// Returns these positions, apart from those of the changes in the dropped groups.
pub fn Groups.without_members(self, dropped: [Size], positions: [Size]) -> List<Size> {
  proved require are_below(dropped, @count), is_in_order(positions, @group_of.size)
  claim is_in_order(result, @group_of.size) and result.size <= positions.size
  claim every at in 0..@group_of.size {
    result.has(at) == (positions.has(at) and not dropped.has(@group_of[at]))
  }

  going = Marks.of(dropped, @count, lookups: positions.size)
  positions.filter(at => not going.has(@group_of[at]))
}

// Returns the positions of these changes, the kept ones and all that those need.
pub fn Groups.with_all_needed(self, changes: [Size]) -> List<Size> {
  proved require are_below(changes, @group_of.size)
  claim @ties().allows(result) and @ties().is_just_for_all(changes, result)
  claim result.size <= @group_of.size

  all = all_below(@count)
  own = @holding(changes)
  var staying = copy own
  staying.extend(@kept)
  proof both_are_in_sum(own, @kept, staying)

  unneeded = @not_needed_by(staying, all)
  set = @without(unneeded, all)

  // The set has all that it needs.
  prove every group in staying { group < @count and all[group] == group and all.has(group) }
  prove @is_complete(set)

  // Only the changes' own groups can be free in it.
  prove every group in set { own.has(group) or not @is_free(group, set) }

  subset = @members(set, among: all_below(@group_of.size))
  proof subset_is_just_for_changes(self, changes, own, set, subset)
  subset
}

// Returns the groups that these changes are in.
pub fn Groups.holding(self, positions: [Size]) -> List<Size> {
  proved require are_below(positions, @group_of.size)
  claim is_in_order(result, @count) and result.size <= @count
  claim @are_holding(result, positions)

  numbers = positions.map(at => Int(@group_of[at]))
  sorted_set_below(numbers, @count)
}

// Returns the groups of a set that aren't kept, and that no other group in it needs.
pub fn Groups.free(self, set: [Size]) -> List<Size> {
  proved require are_below(set, @count)
  claim every group in 0..@count {
    result.has(group) == (set.has(group) and @is_free(group, set))
  }

  claim are_below(result, @count)

  var held = Marks.of(@kept, @count, lookups: set.size)
  for at, group in set {
    invariant every other in 0..@count { held.has(other) == not @is_free(other, set[..at]) }

    @mark_needs(group, edit held)
  }

  set.filter(group => not held.has(group))
}

// Returns a set without the groups that have to stay, and without all that those need in it.
pub fn Groups.not_needed_by(self, staying: [Size], set: [Size]) -> List<Size> {
  proved require are_below(staying, @count), is_in_order(set, @count)
  claim never panics
  claim terminates
  claim result.size <= set.size
  claim is_in_order(result, @count)
  claim every group in result { set.has(group) and not staying.has(group) }
  claim @is_unneeded(result, set)

  // Whatever is left out has to stay, or is needed by something else that's left out.
  claim every group in set {
    result.has(group) or staying.has(group) or @is_needed(group, set, result)
  }

  // A group is settled by the time it's reached, since only later groups can need it.
  var held = Marks.of(staying, @count, lookups: set.size)
  for at, group in reverse set {
    invariant every other in staying { held.has(other) }
    invariant every link in @links {
      if set[at..].has(link.from) and held.has(link.from) { held.has(link.to) }
    }

    invariant every other in 0..@count {
      not held.has(other) or staying.has(other) or any link in @links {
        link.to == other and set.has(link.from) and held.has(link.from)
      }
    }

    if held.has(group) { @mark_needs(group, edit held) }
  }

  rest = set.filter(group => not held.has(group))

  // This turns the loop's facts about the marks into facts about the result.
  prove every group in set { rest.has(group) == not held.has(group) }
  rest
}

// Marks the groups that this one needs directly.
fn Groups.mark_needs(self, group: Size, edit held: Marks) {
  proved require group < @count, held.covers(@count)
  claim held.covers(@count)
  claim every other in 0..@count {
    held.has(other)
      == ((old held).has(other) or any link in @links { link.from == group and link.to == other })
  }

  own = @links[@first_link[group]..@first_link[group + 1]]
  for at, link in own {
    invariant every other in 0..@count {
      held.has(other) == ((old held).has(other) or any done in own[..at] { done.to == other })
    }

    held.add(link.to)
  }
}

pub fn Groups.without(self, dropped: [Size], set: [Size]) -> List<Size> {
  proved require is_in_order(set, @count), are_below(dropped, @count)
  claim is_without(result, set, dropped) and is_in_order(result, @count) and result.size <= set.size

  going = Marks.of(dropped, @count, lookups: set.size)
  set.filter(group => not going.has(group))
}

// The rest of this file defines terms for the claims.

pub spec fn Groups.ties(self) -> Ties {
  Ties { needs: @given_needs, kept: @given_kept, group_of: @group_of }
}

// The links and the kept groups are just what these needs and kept positions give.
spec fn Groups.stands_for(self, needs: [Need], kept: [Int]) -> Bool {
  are_all_inside(needs, kept, @group_of.size)
    and @kept.size == kept.size
    and (every i in 0..kept.size { @kept[i] == @group_of[kept[i]] })
    and are_links_for(@links, needs, @group_of)
}

spec fn are_links_for(links: [Link], needs: [Need], group_of: [Size]) -> Bool {
  require are_needs_inside(needs, group_of.size)

  (every need in needs {
    group_of[need.0] == group_of[need.1] or any link in links {
      link.from == group_of[need.0] and link.to == group_of[need.1]
    }
  })
    and every link in links {
      any need in needs {
        link.from == group_of[need.0] and link.to == group_of[need.1]
      }
    }
}

spec fn are_earliest_first(links: [Link]) -> Bool {
  every j in 0..links.size {
    every i in 0..j { links[i].from <= links[j].from }
  }
}

// The links before a group's first one are just those from earlier groups.
spec fn are_first_links(first_link: [Size], links: [Link], count: Int) -> Bool {
  opaque

  first_link.size == count + 1 and every group, first in first_link {
    first <= links.size and every at, link in links { (at < first) == (link.from < group) }
  }
}

pub spec fn Groups.are_members(self, positions: [Size], set: [Size]) -> Bool {
  is_in_order(positions, @group_of.size)
    and every at in 0..@group_of.size { positions.has(at) == set.has(@group_of[at]) }
}

// The set has the group of each of these changes, and no other.
pub spec fn Groups.are_holding(self, set: [Size], positions: [Size]) -> Bool {
  are_below(positions, @group_of.size)
    and (every at in positions { set.has(@group_of[at]) })
    and every group in set {
      any at in positions { @group_of[at] == group }
    }
}

// The set has the kept groups, and all that its own groups need.
pub spec fn Groups.is_complete(self, set: [Size]) -> Bool {
  (every group in @kept { set.has(group) }) and every link in @links {
    if set.has(link.from) { set.has(link.to) }
  }
}

// Nothing in the rest of the set needs a group in this part of it.
pub spec fn Groups.is_unneeded(self, part: [Size], set: [Size]) -> Bool {
  every link in @links {
    if set.has(link.from) and part.has(link.to) { part.has(link.from) }
  }
}

pub spec fn Groups.is_free(self, group: Size, set: [Size]) -> Bool {
  not @kept.has(group) and every link in @links { link.to != group or not set.has(link.from) }
}

pub spec fn Groups.first_member(self, group: Size) -> Int {
  require group < @count
  claim 0 <= result < @group_of.size and @group_of[result] == group

  @group_of.find(group) else 0
}

// The later set is the earlier one without this chunk.
pub spec fn is_without(later: [Size], earlier: [Size], chunk: [Size]) -> Bool {
  (every group in later { earlier.has(group) and not chunk.has(group) })
    and every group in earlier { later.has(group) or chunk.has(group) }
}

// A group in the set, and outside this part of it, needs the given one.
pub spec fn Groups.is_needed(self, group: Size, set: [Size], part: [Size]) -> Bool {
  any link in @links {
    link.to == group and set.has(link.from) and not part.has(link.from)
  }
}
