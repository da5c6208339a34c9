// Conway's values for two-player games without chance, where the player left without a move loses.

pub module

import ./core/dyadic
import ./core/player

pub type Player = player.Player
pub type Dyadic = dyadic.Dyadic
