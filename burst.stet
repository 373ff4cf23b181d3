// Turns a recorded satellite burst into soft bits, for a receiver that's written in C.
