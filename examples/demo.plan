# Mileposts 10.4 to 10.5 are used twice, and 10.6 to 12 are skipped.
equation 10.5 10.4
equation 10.6 12

start 1 10.35 up
roll 0.4  # through both equations
reverse
roll 0.3  # back through both
reverse
roll 0.1  # through the first again
