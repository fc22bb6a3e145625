# chunkd
A server that keeps kernel scheduler traces in numbered chunks, for workers to analyze.
