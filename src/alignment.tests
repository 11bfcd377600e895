expect changes(["a", "b"], ["a", "b"]).is_empty()
expect changes(["the", "but"], ["but", "but"]) == [:replaced(0, "but")]

expect changes(["a", "x", "b"], ["b", "y", "z"])
  == [:removed(0), :removed(1), :added(3, "y"), :added(3, "z")]
