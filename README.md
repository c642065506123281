# suction
Finds where a suction cup would seal on a frame of flatness bits, and ranks those grasp points.
