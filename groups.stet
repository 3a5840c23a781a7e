// Sorts the changes into groups, and answers questions about which groups need which.
//
// Changes that need each other, directly or through others, form a group, and any other change is a
// group by itself. The groups are numbered from 0, so that each comes after all those that it
// needs. A set of groups is a list of their numbers, in ascending order.

import graph { Graph }

// The change at the first position needs the one at the second.
pub type Need = (Int, Int)

// A need or a kept position names a change that isn't in the list.
pub data NoSuchPosition { position: Int, list_size: Size }

NoSuchPosition is Shown {
  fn text(self) -> LogLine {
    "there's no position {@position} in a list of size {@list_size}"
  }
}

// A need between two different groups.
data Link { from: Size, to: Size } where to < from

pub type Groups {
  pub readonly count: Size,
  // The group of the change at each position.
  pub readonly group_of: List<Size>,
  // The links from later groups come first, so one pass follows a chain of any length.
  links: List<Link>,
  // The groups that have a kept change.
  pub readonly kept: List<Size>,
}

pub fn Groups.find(size: Size, needs: [Need], kept: [Int]) -> Groups fails NoSuchPosition {
  for (needer, needed) in needs {
    check_position(needer, size)
    check_position(needed, size)
  }

  for position in kept { check_position(position, size) }

  whole = Graph.from_edges(size, needs) else panic("there are at most 2^30 changes and needs")
  components = whole.strongly_connected_components()
  group_of = components.labels.map(label => Size(label))

  var links = List<Link>()
  for (needer, needed) in needs {
    (from, to) = (group_of[needer], group_of[needed])
    if from < to { panic("a group comes after those that it needs") }
    if from > to { links.push(Link { from, to }) }
  }

  links.sort_by_int(link => -link.from)
  Groups { count: components.count, group_of, links, kept: kept.map(at => group_of[at]) }
}

fn check_position(position: Int, list_size: Size) fails NoSuchPosition {
  if not 0 <= position < list_size { fail NoSuchPosition { position, list_size } }
}

// Returns the positions of the changes in these groups, in their original order.
pub fn Groups.members(self, set: [Size]) -> List<Size> {
  is_in_set = flags(set, @count)
  List<Size>.filled_by(@group_of.size, at => at).filter(at => is_in_set[@group_of[at]])
}

// Returns the groups of a set that aren't kept, and that no other group in it needs.
pub fn Groups.free(self, set: [Size]) -> List<Size> {
  is_in_set = flags(set, @count)
  var is_held = flags(@kept, @count)
  for link in @links {
    if is_in_set[link.from] { is_held[link.to] = true }
  }

  set.filter(group => not is_held[group])
}

// Returns a set without the groups that have to stay, and without all that those need in it.
pub fn Groups.not_needed_by(self, staying: [Size], set: [Size]) -> List<Size> {
  is_in_set = flags(set, @count)
  var is_held = flags(staying, @count)
  for link in @links {
    if is_in_set[link.from] and is_held[link.from] { is_held[link.to] = true }
  }

  set.filter(group => not is_held[group])
}

// Returns a flag for each group, which says whether it's in the set.
fn flags(set: [Size], count: Size) -> List<Bool> {
  var is_in_set = List.filled(count, false)
  for group in set { is_in_set[group] = true }
  is_in_set
}
