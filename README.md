# The Forest's Breath
A collector that combines wind and gas samples from a tower, to calculate how much carbon a
rainforest takes in each half hour.
