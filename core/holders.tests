import ../tests/trees { read_with_new_names }

test "the outermost let counts in its own scope, and then a later one takes over" {
  tree = read_with_new_names("(list (let a x (let b x b)) (let c x c) x)").tree
  var holders = Holders(), found = List<Text>()
  for at, node in tree.nodes {
    if node.slot == 1 and tree.nodes[node.parent].label is :let(_) {
      holders.note(7, tree, node.parent)
    }

    found.push(holders.name_for(7, at).map(binder => tree.symbols.names[binder] else "") else "-")
    expect holders.name_for(8, at) is none
  }

  expect found.join("") == "---aaa--c-"
}
