test "nodes are reported in the order of their names" {
  expect node_warnings(Set.of(["N2", "N10", "N1"]))
    == [:unrostered_node("N1"), :unrostered_node("N10"), :unrostered_node("N2")]
}
