// Finds the phrases that recur across sagas, in buffers that the caller provides.
