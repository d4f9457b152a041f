// Gives each member of a group a different role. A member is a position in `offers`.

// These members outnumber the roles that they offer between them, so no assignment exists.
pub data Shortage { members: List<Size>, roles: List<Text> }

// Says that the first members each have a role that they offered, and that no two have the same.
pub spec fn is_assignment(offers: [List<Text>], roles: [Text]) -> Bool {
  roles.size <= offers.size
    and (every member in 0..roles.size { offers[member].has(roles[member]) })
    and every a in 0..roles.size {
      every b in 0..a { roles[a] != roles[b] }
    }
}

pub spec fn is_short(offers: [List<Text>], shortage: Shortage) -> Bool {
  shortage.roles.size < shortage.members.size
    and shortage.members.all_distinct(member => member)
    and every member in shortage.members {
      member < offers.size and every role in offers[member] { shortage.roles.has(role) }
    }
}

// Members pick in order, and each takes the first of their roles that's free. An earlier member
// only moves to another of their roles if a later one would otherwise have none.
pub fn assign(offers: [List<Text>]) -> List<Text> {
  claim if succeeds { result.size == offers.size and is_assignment(offers, result) }
  claim if fails shortage { is_short(offers, shortage) }

  var roles = List<Text>()
  while roles.size < offers.size { seat_next(offers, edit roles) }

  roles
}

// Searches breadth first for the shortest chain of moves that frees a role for the next member.
fn seat_next(offers: [List<Text>], edit roles: List<Text>) {
  proved require roles.size < offers.size and is_assignment(offers, roles)
  claim if succeeds { is_assignment(offers, roles) }
  claim if fails shortage { is_short(offers, shortage) }

  var members: List<Size> = [roles.size], wanted_by = Map<Text, Size>(), at = 0
  while at < members.size {
    invariant are_offered(offers, wanted_by)
    invariant are_holders(members, roles, wanted_by)
    invariant every done in members[..at] {
      every role in offers[done] { wanted_by.has(role) }
    }

    member = members[at]
    for role in offers[member] {
      if wanted_by.has(role) { continue }
      wanted_by[role] = member
      holder = roles.find(role) else return make_moves(offers, edit roles, wanted_by, role)
      members.push(holder)
    }

    at += 1
  }

  fail Shortage { members: members.sorted(), roles: wanted_by.keys().sorted() }
}

spec fn are_offered(offers: [List<Text>], wanted_by: Map<Text, Size>) -> Bool {
  every role, member in wanted_by { member < offers.size and offers[member].has(role) }
}

// Says that the members are the newcomer, and one holder for each role that's wanted.
spec fn are_holders(members: [Size], roles: [Text], wanted_by: Map<Text, Size>) -> Bool {
  members.size == wanted_by.size + 1
    and members.all_distinct(member => member)
    and every member in members {
      member == roles.size or (member < roles.size and wanted_by.has(roles[member]))
    }
}

// Gives the free role to whoever wanted it, which frees theirs, and so on back to the newcomer.
fn make_moves(
  offers: [List<Text>],
  edit roles: List<Text>,
  wanted_by: Map<Text, Size>,
  first_free: Str,
) {
  proved require is_assignment(offers, roles) and are_offered(offers, wanted_by)
  proved require not roles.has(first_free)
  claim is_assignment(offers, roles)

  var free: Text = first_free
  while wanted_by[free] != roles.size {
    // Nobody holds the role that's in hand, so each move keeps the roles distinct.
    invariant is_assignment(offers, roles) and not roles.has(free)

    member = wanted_by[free]
    swap(edit roles[member], edit free)
  }

  roles.push(free)
}
