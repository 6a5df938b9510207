// Moves batches of crude through a terminal's shared pipes and tanks. A program in C calls it.

must only panic explicitly

import ./plant/pipe
import ./plant/tank
