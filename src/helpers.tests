// Builds plans and garages from numbers.
import ./garage { Garage, Listing }
import ./plan { Name, Named, Option, Plan }

// Makes a plan with this many options in each category. Each is named by its number in the plan,
// which is also how `forbidden` gives them.
pub fn plan_of(sizes: [Int], forbidden: [(Int, Int)] = []) -> Plan {
  var options = Map<Name, List<Name>>(), category_of = List<Name>()
  for at, size in sizes {
    category: Name = "c{at}"
    options[category] = List.filled_by(size, i => Name("{category_of.size + i}"))
    category_of.grow_by(size, category)
  }

  pairings: List<Named> = forbidden.map(((a, b)) => {
    Map.of_pairs([(category_of[a], Name("{a}")), (category_of[b], Name("{b}"))])
  })

  Plan(options, pairings)
}

// Each vehicle is given as the options on its lists, so a category with none of them is left out.
pub fn garage_of(plan: Plan, vehicles: [List<Option>]) -> Garage {
  var listing = Listing()
  for at, options in vehicles {
    edit lists = listing.get_or_insert(Name("v{at}"), Map())
    for option in options {
      lists.get_or_insert(Name("c{plan.options[option].category}"), []).push(Name("{option}"))
    }
  }

  Garage(plan, listing)
}

// Forbids any two of the categories to have the same one of their options. They each have `size`
// options, numbered from `first` on.
pub fn pigeonholes(categories: Int, size: Int, first: Int = 0) -> List<(Int, Int)> {
  var forbidden = List<(Int, Int)>()
  for b in 0..categories * size {
    for a in b % size..b by size { forbidden.push((first + a, first + b)) }
  }

  forbidden
}

// There's no car if there are more categories than options in each, but backtracking is very slow
// to find that out.
pub fn pigeonhole_plan(categories: Int, size: Int) -> Plan {
  plan_of(List.filled(categories, size), pigeonholes(categories, size))
}
