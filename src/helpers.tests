import ./plan { Name, Named, Plan }

// Makes a plan with this many options in each category. Each is named by its number in the plan,
// which is also how `forbidden` gives them.
pub fn plan_of(sizes: [Int], forbidden: [(Int, Int)] = []) -> Plan {
  var options = Map<Name, List<Name>>(), category_of = List<Name>()
  for at, size in sizes {
    category: Name = "c{at}"
    options[category] = List.filled_by(size, i => Name("{category_of.size + i}"))
    category_of.grow_by(size, category)
  }

  pairings: List<Named> = forbidden.map(((a, b)) => {
    Map.of_pairs([(category_of[a], Name("{a}")), (category_of[b], Name("{b}"))])
  })

  Plan(options, pairings)
}
