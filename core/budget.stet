// To keep the time close to linear, a step that goes through the whole tree is repeated only a few
// times. But a small tree can afford more, and gets as many as add up to this many nodes.
import ./tree { Tree }

const spare_nodes = 200_000

pub fn affordable_tries(tree: Tree) -> Int { spare_nodes / tree.nodes.size }
