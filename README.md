# game_values
Conway's values for two-player games without chance, where the player left without a move loses.
