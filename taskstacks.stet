// A collector for a runtime with many tasks. It treats the records inside a stack as objects that
// can die, and moves oversized stacks into smaller blocks.

pub module
