// Finds the targets that probes didn't get to, which no stop's numbers show.
