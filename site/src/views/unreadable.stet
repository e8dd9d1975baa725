// The notice that some of what's saved couldn't be read.
