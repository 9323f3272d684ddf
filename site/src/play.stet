// The game that's being played, and the things that the player can do to it.
import ./gallery { exhibits }
import ./game { Game }

pub var exhibit = exhibits[0]
pub var game = Game(exhibits[0].rig.mobile)
