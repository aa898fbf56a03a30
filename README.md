# Pocket Oware Opponent
An oware opponent for a handheld toy's C firmware. It thinks in short slices, so the buttons and
lights keep working while it picks a move.
