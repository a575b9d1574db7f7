# liftdiff
Runs an old and a new elevator dispatcher on the same passengers, and shrinks any disagreement to a
short story that an engineer can follow.
