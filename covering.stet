// Summarizes a stream of ordered values as a few ranges, so that a search can safely skip whole
// batches.

pub module
