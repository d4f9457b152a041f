fn offers_of(members: [Str]) -> List<List<Text>> {
  members.map(roles => roles.words().map(role => Text(role)))
}

test "each member takes their first role that's free" {
  expect assign(offers_of(["tank healer", "tank archer healer"])).join(" ") == "tank archer"
}

test "earlier members move to make room" {
  expect assign(offers_of(["a b", "b c", "a"])).join(" ") == "b c a"
}

test "a shortage names only those who clash" {
  expect assign(offers_of(["tank", "bard", "healer tank", "healer"])) fails Shortage {
    members: [0, 2, 3],
    roles: ["healer", "tank"],
  }
}

fn is_possible(offers: [List<Text>], taken: List<Text>) -> Bool {
  first = offers.first() else return true
  first.any(role => not taken.has(role) and is_possible(offers[1..], taken + [role]))
}

test "for every group of four with four roles, it only fails if it must, and says why" {
  for code in 0..1 << 16 {
    offers = List.filled_by(4, member => {
      [0, 1, 2, 3].filter(role => ((code >> (4 * member + role)) & 1) == 1).map(role => "{role}")
    })

    _ = assign(offers) catch shortage {
      expect not is_possible(offers, [])
      expect Set.of(shortage.members.flat_map(member => offers[member])) == Set.of(shortage.roles)
      expect shortage.roles.size < Set.of(shortage.members).size
      continue
    }
  }
}
