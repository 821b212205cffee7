// Flies a spinning golf ball through layered wind and onto yielding turf, for a program in C.

import ./model/ball
import ./model/course
