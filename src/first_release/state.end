
436069788 30021 48 2 4823
