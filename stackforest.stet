// Many immutable stacks that share their lower parts in one store.

pub module
