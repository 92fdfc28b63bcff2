// Marking two near claims as separate losses.
