// Lemmas and invariants for groups.stet. Nothing here is compiled.
part of groups

spec fn is_forest(parents: [Size]) -> Bool {
  every item, parent in parents { parent <= item }
}

spec fn root_in(parents: [Size], item: Int) -> Int {
  decreases max(item, 0)
  claim item < 0 or 0 <= result <= item
  claim if is_forest(parents) and 0 <= item < parents.size { parents[result] == result }

  if parents.get(item) is some(parent) and parent < item { root_in(parents, parent) } else { item }
}

proof fn skips_parent(parents: [Size], item: Int) {
  require is_forest(parents), 0 <= item < parents.size

  spec changed = parents.with_item_at(item, parents[parents[item]])
  claim every i in 0..parents.size { root_in(changed, i) == root_in(parents, i) }

  prove root_in(parents, parents[parents[item]]) == root_in(parents, item)
}

proof fn links_roots(parents: [Size], later: Size, earlier: Size) {
  require is_forest(parents), earlier <= later < parents.size
  require parents[earlier] == earlier, parents[later] == later

  spec changed = parents.with_item_at(later, earlier)
  claim every i in 0..parents.size {
    root_in(changed, i)
      == if root_in(parents, i) == later { Int(earlier) } else { root_in(parents, i) }
  }
}
