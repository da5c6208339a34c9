// Which of a board's moves is best, and why that one wins if any does.
part of measures

// The opponent's stop of the whole board, once the player has made this move in this region.
pub spec fn Scale.score_after(
  self,
  player: Player,
  regions: [Game],
  region: Int,
  option: Int,
) -> Int {
  opaque

  move = regions.get(region)?.moves(player).get(option) else return 0
  @score(player.opponent(), board(regions.with_item_at(region, move)))
}

// A move ranks higher if its score is better, or if the scores are equal and only it wins.
pub spec fn Scale.rank(self, player: Player, regions: [Game], region: Int, option: Int) -> Int {
  opaque

  bonus = if boards.is_winning_move(player, regions, region, option) { 1 } else { 0 }
  2 * toward(player, @score_after(player, regions, region, option)) + bonus
}

pub proof fn Scale.winning_ranks_higher(
  self,
  player: Player,
  regions: [Game],
  region: Int,
  option: Int,
) {
  require boards.has_move(player, regions, region, option)
  claim boards.is_winning_move(player, regions, region, option)
    == (@rank(player, regions, region, option) > 0)

  after = board(regions.with_item_at(region, regions[region].moves(player)[option]))
  @no_shift(after)
  @edge_decides(player.opponent(), after, 0)
  games.zero_decides(player, after)
}

// If one move's worse stop beats another's better one, it scores more on any board.
pub proof fn Scale.outclasses(
  self,
  player: Player,
  regions: [Game],
  region: Int,
  good: Int,
  poor: Int,
) {
  spec moves = regions[region].moves(player)

  require boards.has_move(player, regions, region, good),
    boards.has_move(player, regions, region, poor)
  require toward(player, @stop(player.opponent(), moves[good]) - @stop(player, moves[poor])) >= 4

  claim @rank(player, regions, region, good) > @rank(player, regions, region, poor)

  (a, b) = (regions[region].moves(player)[good], regions[region].moves(player)[poor])
  @leads_by_stops(player, a, b)
  @lead_on_board(player, regions, region, a, b, 2)
  @lead_raises_score(
    player,
    board(regions.with_item_at(region, a)),
    board(regions.with_item_at(region, b)),
  )
}

proof fn Scale.leads_by_stops(self, player: Player, a: Game, b: Game) {
  require toward(player, @stop(player.opponent(), a) - @stop(player, b)) >= 4
  claim @leads(player, a, b, 2)

  edge = @edge(player, b)
  @stop_is_near_edge(player.opponent(), a)
  @stop_is_near_edge(player, b)
  @edge_decides(player.opponent(), a, edge + toward(player, 2))
  @edge_decides(player, b, edge)
  @leads_number(player, a, edge, 2)
  @no_lead(player, @number(edge), b)
  @leads_add(player, a, @number(edge), b, 2, 0)
}

proof fn Scale.lead_raises_score(self, player: Player, a: Game, b: Game) {
  require @leads(player, a, b, 2)
  claim toward(player, @score(player.opponent(), a) - @score(player.opponent(), b)) > 0

  edge = @edge(player.opponent(), b)
  @edge_decides(player.opponent(), b, edge)
  @no_lead(player, b, @number(edge))
  @leads_add(player, a, b, @number(edge), 2, 0)
  @leads_number(player, a, edge, 2)
  @edge_decides(player.opponent(), a, edge + toward(player, 2))
}
