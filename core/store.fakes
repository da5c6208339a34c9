// Lets tests count a store's work, which no machine's speed can change.

// How many values the store has made, and how many pairs it has compared or added move by move.
pub fn work(store: Store) -> Int { store.nodes.size + store.comparisons.size + store.sums.size }
