// The checks that `Planner.new` makes before it looks for a timetable.
part of attention

data CheckedItems { items: List<ItemState>, positions: Map<Text, Int> }

// Checks every name and number, and returns the items of all the classes, with their positions.
fn checked_items(classes: [Class]) -> CheckedItems fails SetupError {
  claim succeeds == setup.are_well_formed(classes)
  claim never fails :gaps_exceed_limit(_) | :gaps_collide | :gaps_too_tight
  claim if succeeds {
    are_as_given(result.items, setup.members(classes))
      and is_index_of(result.positions, result.items)
  }

  var class_names = Set<Text>(), items = List<ItemState>(), positions = Map<Text, Int>()
  for index, class in classes {
    invariant setup.are_well_formed(classes[..index])
    invariant are_as_given(items, setup.members(classes[..index])) and is_index_of(positions, items)
    invariant every name: Text {
      class_names.has(name) == classes[..index].any(done => done.name == name)
    }

    proof setup.members_grow(classes, index + 1)
    setup.check_numbers(class)
    if class_names.has(class.name) { fail :repeated_class(class.name) }
    class_names.add(class.name)

    spec first = items.size
    spec so_far = setup.members(classes[..index + 1])
    prove so_far.size == first + class.items.size
      and so_far[..first] == setup.members(classes[..index])
    prove every at, item in class.items {
      so_far[first + at].item == item and so_far[first + at].class == index
    }

    for at, item in class.items {
      invariant items.size == first + at
      invariant are_as_given(items, so_far[..first + at]) and is_index_of(positions, items)

      prove setup.members(classes)[items.size].item == item
      prove if positions.get(item.name) is some(other) {
        setup.members(classes)[other].item.name == item.name
      }

      if positions.has(item.name) { fail :repeated_item(item.name) }
      positions[item.name] = items.size
      items.push(ItemState { name: item.name, class: index, gap: setup.gap_of(item) })
    }
  }

  CheckedItems { items, positions }
}
