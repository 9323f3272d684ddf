// The moves that a player can make, and the hints that advise one.
import ./vector { Vector }

// A toss that's only for now is a counterweight, which is to be tipped out again.
pub data Toss { weight: Int, cup: Size, peak: Vector, is_for_now: Bool = false }

pub type Move = toss(Toss) | tip_out(cup: Size)

// A weight is in another's cup, or was put in its own so soon that the rest can't be thrown.
pub type Mistake = wrong_cup | too_soon

// A move to make next. If that's a tip-out, the hint may name the mistake that it undoes.
pub data Hint { move: Move, mistake: Mistake? = none } where mistake is none or move is :tip_out(_)
