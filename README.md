# Compound miter calculator
Works out a saw's miter and bevel settings for hoppers, planters and crown molding.
