test "every flight joins two level sites, one terrace and one column apart" {
  for it in flights {
    expect sites.has(it.lower) and sites.has(it.upper)
    expect terrace(it.upper) == terrace(it.lower) + 1
    expect (column(it.upper) - column(it.lower)).abs() == 1
  }
}

test "each building has a level site to itself" {
  for building in Building.all {
    expect sites.has(building.front)
    expect Building.all.count(other => other.front == building.front) == 1
  }
}

expect steps_between(22, 33) == 9 and steps_between(33, 22) == 9
expect Building.bakery.sides() == [31, 33]
expect Building.chapel.sides().is_empty()
