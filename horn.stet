// Orders the nodes of a tree so that valuable ones are reached soonest while parents still come
// first, by Horn's method of merging groups.

pub module

import ./tree

pub type Node = tree.Node
pub type Problem = tree.Problem
