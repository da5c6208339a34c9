// Cooling every region keeps the order of two boards. That's why cooling adds up, and why an
// estimate can be trusted. Two theorems are proved together, each from the other after a move.
part of measures

pub spec fn Scale.are_exact(self, regions: [Game]) -> Bool {
  every region in regions { @is_exact(region) }
}

spec fn Scale.each_cooled(self, regions: [Game], tax: Int) -> [Game] {
  regions.map(region => @cooled(region, tax))
}

spec fn Scale.cooled_board(self, regions: [Game], tax: Int) -> Game {
  board(@each_cooled(regions, tax))
}

spec fn after(player: Player, regions: [Game], region: Int, option: Int) -> [Game] {
  require boards.has_move(player, regions, region, option)

  regions.with_item_at(region, regions[region].moves(player)[option])
}

// The first theorem: a board that's as good as another stays so when both are cooled.
proof fn Scale.cooling_keeps_order(self, player: Player, a: [Game], b: [Game], tax: Int) {
  require @are_exact(a), @are_exact(b), tax > 0, as_good(player, board(a), board(b))
  decreases (board(a).size() + board(b).size(), 5, 0)
  claim as_good(player, @cooled_board(a, tax), @cooled_board(b, tax))

  @no_cooled_move_matches(player, a, b, tax)
  @no_cooled_move_matches(player.opponent(), b, a, tax)
}

// The second: a board that leads by the tax when both are cooled was as good before.
proof fn Scale.lead_survives_warming(self, player: Player, a: [Game], b: [Game], tax: Int) {
  require @are_exact(a), @are_exact(b), tax > 0
  require @leads(player, @cooled_board(a, tax), @cooled_board(b, tax), tax)
  decreases (board(a).size() + board(b).size(), 1, 0)
  claim as_good(player, board(a), board(b))

  @lead_flips(player, @cooled_board(a, tax), @cooled_board(b, tax), tax)
  @no_warm_move_matches(player, a, b, tax)
  @no_warm_move_matches(player.opponent(), b, a, tax)
}

proof fn Scale.no_warm_move_matches(self, player: Player, a: [Game], b: [Game], tax: Int) {
  require @are_exact(a), @are_exact(b), tax > 0
  require @leads(player, @cooled_board(a, tax), @cooled_board(b, tax), tax)
  decreases (board(a).size() + board(b).size(), 0, 0)
  claim not can_match(player, board(b), board(a))

  // Such a move would gain the whole tax once it's cooled.
  prove every at, reached in board(b).moves(player) { not as_good(player, reached, board(a)) } by {
    (region, option) = boards.located(player, b, at)
    moved = after(player, b, region, option)
    @cooled_after_move(player, b, region, option, tax)
    @cooling_keeps_order(player, moved, a, tax)
    @no_lead(player, @cooled_board(moved, tax), @cooled_board(a, tax))
    @leads_add(
      player,
      @cooled_board(moved, tax),
      @cooled_board(a, tax),
      @cooled_board(b, tax),
      0,
      tax,
    )
    @lead_over_board(player, @each_cooled(b, tax), region, @cooled(moved[region], tax), tax)
    @no_move_gains_the_tax(player, b[region], option, tax)
  }
}

proof fn Scale.cooled_after_move(
  self,
  player: Player,
  regions: [Game],
  region: Int,
  option: Int,
  tax: Int,
) {
  require @are_exact(regions), boards.has_move(player, regions, region, option)

  spec moved = after(player, regions, region, option)
  claim @are_exact(moved) and board(moved).size() < board(regions).size()
  claim @each_cooled(moved, tax)
    == @each_cooled(regions, tax).with_item_at(region, @cooled(moved[region], tax))

  @moves_are_exact(player, regions[region])
  boards.is_move_of_board(player, regions, region, option)
}

proof fn Scale.lead_over_board(
  self,
  player: Player,
  regions: [Game],
  at: Int,
  game: Game,
  units: Int,
) {
  require 0 <= at < regions.size
  claim @leads(player, board(regions.with_item_at(at, game)), board(regions), units)
    == @leads(player, game, regions[at], units)

  @lead_on_board(player, regions, at, game, regions[at], units)
}

proof fn Scale.no_move_leads(
  self,
  player: Player,
  a: [Game],
  b: [Game],
  region: Int,
  option: Int,
  tax: Int,
) {
  require @are_exact(a), @are_exact(b), tax > 0, as_good(player, board(a), board(b))
  require boards.has_move(player, b, region, option)
  decreases (board(a).size() + board(b).size(), 0, 0)
  claim not @leads(
    player,
    @cooled_board(after(player, b, region, option), tax),
    @cooled_board(a, tax),
    tax,
  )

  moved = after(player, b, region, option)
  @cooled_after_move(player, b, region, option, tax)
  boards.is_move_of_board(player, b, region, option)
  if @leads(player, @cooled_board(moved, tax), @cooled_board(a, tax), tax) {
    @lead_survives_warming(player, moved, a, tax)
  }
}

proof fn Scale.no_lead_while_hot(
  self,
  player: Player,
  a: [Game],
  b: [Game],
  region: Int,
  tax: Int,
) {
  require @are_exact(a), @are_exact(b), tax > 0, as_good(player, board(a), board(b))
  require 0 <= region < b.size, not @is_frozen(b[region], tax - 1)
  decreases (board(a).size() + board(b).size(), 1, 0)
  claim not @leads(player, @cooled_board(b, tax), @cooled_board(a, tax), 1)

  @some_move_nearly_does(player, b[region], tax)
  if @leads(player, @cooled_board(b, tax), @cooled_board(a, tax), 1) {
    prove every option, move in b[region].moves(player) {
      not @leads(player, @cooled(move, tax), @cooled(b[region], tax), tax - 1)
    } by {
      moved = @cooled_board(after(player, b, region, option), tax)
      @cooled_after_move(player, b, region, option, tax)
      @lead_over_board(player, @each_cooled(b, tax), region, @cooled(move, tax), tax - 1)
      @leads_add(player, moved, @cooled_board(b, tax), @cooled_board(a, tax), tax - 1, 1)
      @no_move_leads(player, a, b, region, option, tax)
    }
  }
}

// The worse board doesn't get a unit ahead. If all is frozen, that's settled at a lower tax.
proof fn Scale.no_lead_when_cooled(self, player: Player, a: [Game], b: [Game], tax: Int) {
  require @are_exact(a), @are_exact(b), tax > 0, as_good(player, board(a), board(b))
  decreases (board(a).size() + board(b).size(), 2, tax)
  claim not @leads(player, @cooled_board(b, tax), @cooled_board(a, tax), 1)

  if b.find_where(game => not @is_frozen(game, tax - 1)) is some(region) {
    @no_lead_while_hot(player, a, b, region, tax)
  } else if a.find_where(game => not @is_frozen(game, tax - 1)) is some(region) {
    @no_lead_while_hot(player.opponent(), b, a, region, tax)
    @lead_flips(player, @cooled_board(b, tax), @cooled_board(a, tax), 1)
  } else {
    // Neither board changes with one unit less tax.
    @stay_frozen(a, tax)
    @stay_frozen(b, tax)
    if tax > 1 {
      @no_lead_when_cooled(player, a, b, tax - 1)
    } else {
      @lead_is_strict(player, board(b), board(a))
    }
  }
}

proof fn Scale.stay_frozen(self, regions: [Game], tax: Int) {
  require @are_exact(regions), every region in regions { @is_frozen(region, tax - 1) }
  claim @each_cooled(regions, tax)
    == if tax == 1 { regions } else { @each_cooled(regions, tax - 1) }

  prove every region in regions {
    @cooled(region, tax) == if tax == 1 { region } else { @cooled(region, tax - 1) }
  } by {
    @temperature_decides(region, 0)
  }
}

proof fn Scale.no_cooled_move_matches(self, player: Player, a: [Game], b: [Game], tax: Int) {
  require @are_exact(a), @are_exact(b), tax > 0, as_good(player, board(a), board(b))
  decreases (board(a).size() + board(b).size(), 4, 0)
  claim not can_match(player, @cooled_board(b, tax), @cooled_board(a, tax))

  prove every at, reached in @cooled_board(b, tax).moves(player) {
    not as_good(player, reached, @cooled_board(a, tax))
  } by {
    (region, option) = boards.located(player, @each_cooled(b, tax), at)
    @cooled_move_fails(player, a, b, region, option, tax)
  }
}

proof fn Scale.cooled_move_fails(
  self,
  player: Player,
  a: [Game],
  b: [Game],
  region: Int,
  option: Int,
  tax: Int,
) {
  require @are_exact(a), @are_exact(b), tax > 0, as_good(player, board(a), board(b))
  require boards.has_move(player, @each_cooled(b, tax), region, option)
  decreases (board(a).size() + board(b).size(), 3, 0)
  claim not as_good(
    player,
    board(after(player, @each_cooled(b, tax), region, option)),
    @cooled_board(a, tax),
  )

  cooled = @each_cooled(b, tax)
  move = cooled[region].moves(player)[option]
  (reached, target) = (board(after(player, cooled, region, option)), @cooled_board(a, tax))
  @no_lead(player, reached, target)
  if @is_frozen(b[region], tax) {
    // A move in a number loses at least a unit.
    mean = @mean(b[region])
    @frozen_is_mean(b[region], tax)
    @move_in_number(player, mean)
    @leads_number(player, @number(mean), @after_move(player, mean), 1)
    @orders(player, mean, @after_move(player, mean) + toward(player, 1))
    @lead_flips(player, cooled[region], move, 1)
    @lead_over_board(player.opponent(), cooled, region, move, 1)
    @lead_flips(player, board(cooled), reached, 1)
    @leads_add(player, board(cooled), reached, target, 1, 0)
    @no_lead_when_cooled(player, a, b, tax)
  } else {
    // Any other is a move on the warm board, less the tax.
    @moves_of_cooled(player, b[region], tax)
    untaxed = @cooled(b[region].moves(player)[option], tax)
    @cooled_after_move(player, b, region, option, tax)
    games.reflexive(move)
    @lead_flips(player, untaxed, move, tax)
    @lead_on_board(player, cooled, region, untaxed, move, tax)
    @leads_add(player, board(cooled.with_item_at(region, untaxed)), reached, target, tax, 0)
    @no_move_leads(player, a, b, region, option, tax)
  }
}

// Cooling two games and adding them gives the same value as cooling their sum.
pub proof fn Scale.cooling_adds(self, a: Game, b: Game, sum: Game, tax: Int) {
  require equal(sum, plus(a, b)), tax == 0 or (tax > 0 and @are_exact([a, b, sum]))
  claim equal(@cooled(sum, tax), plus(@cooled(a, tax), @cooled(b, tax)))

  (first, second) = (@cooled(a, tax), @cooled(b, tax))
  if tax == 0 {
    @no_cooling(a)
    @no_cooling(b)
    @no_cooling(sum)
    games.equal_sums(a, b, first, second)
    games.equal_through(@cooled(sum, tax), sum, plus(a, b))
  } else {
    boards.one_region(sum)
    boards.one_region(@cooled(sum, tax))
    boards.two_regions(a, b)
    boards.two_regions(first, second)
    @cooling_keeps_order(:left, [sum], [a, b], tax)
    @cooling_keeps_order(:right, [sum], [a, b], tax)
  }
}

pub spec fn Scale.total_mean(self, regions: [Game]) -> Int { regions.sum(region => @mean(region)) }

proof fn Scale.frozen_board(self, regions: [Game], tax: Int) {
  require every region in regions { @is_frozen(region, tax) }
  decreases regions.size
  claim equal(@cooled_board(regions, tax), @number(@total_mean(regions)))

  if regions.last() is some(last) {
    front = regions[..regions.size - 1]
    (so_far, mean) = (@total_mean(front), @mean(last))
    @frozen_board(front, tax)
    @frozen_is_mean(last, tax)
    games.reflexive(@number(mean))
    games.equal_sums(@cooled_board(front, tax), @number(mean), @number(so_far), @number(mean))
    @numbers_add(so_far, mean)
    games.equal_through(
      @cooled_board(regions, tax),
      @shifted(@number(so_far), mean),
      @number(so_far + mean),
    )
  } else {
    @no_shift(Game {})
  }
}

// Equal boards have the same mean, however they're divided into regions.
pub proof fn Scale.same_total_mean(self, a: [Game], b: [Game], tax: Int) {
  require @are_exact(a), @are_exact(b), equal(board(a), board(b)), tax > 0
  require every region in a { @is_frozen(region, tax) }
  require every region in b { @is_frozen(region, tax) }
  claim @total_mean(a) == @total_mean(b)

  // The boards are still equal when they're cooled, and each is then just its mean.
  (first, second) = (@number(@total_mean(a)), @number(@total_mean(b)))
  @cooling_keeps_order(:left, a, b, tax)
  @cooling_keeps_order(:right, a, b, tax)
  @frozen_board(a, tax)
  @frozen_board(b, tax)
  games.equal_through(@cooled_board(a, tax), @cooled_board(b, tax), second)
  games.equal_through(first, @cooled_board(a, tax), second)
  @orders(:left, @total_mean(a), @total_mean(b))
  @orders(:right, @total_mean(a), @total_mean(b))
}

// Moving first is worth something between nothing and the highest temperature.
pub proof fn Scale.stop_is_near_mean(self, player: Player, regions: [Game], margin: Int) {
  require @are_exact(regions), every region in regions { @is_frozen(region, margin + 1) }
  require margin >= 0, margin % 2 == 0, @total_mean(regions) % 2 == 0
  claim 0 <= toward(player, @score(player, board(regions)) - @total_mean(regions)) <= margin

  (tax, mean, edge) = (margin + 1, @total_mean(regions), @edge(player, board(regions)))
  (cooled, beyond) = (@cooled_board(regions, tax), mean + toward(player, tax))
  @frozen_board(regions, tax)

  // The edge is as good as the board, so it's as good as the mean.
  @edge_decides(player, board(regions), edge)
  @number_as_board(edge, tax)
  @cooling_keeps_order(player, [@number(edge)], regions, tax)
  games.transitive(player, @number(edge), cooled, @number(mean))
  @orders(player, edge, mean)

  // The mean plus the tax is as good as the board.
  @number_as_board(beyond, tax)
  @orders(player, beyond, beyond)
  @leads_number(player, @number(beyond), mean, tax)
  @no_lead(player, @number(mean), cooled)
  @leads_add(player, @number(beyond), @number(mean), cooled, tax, 0)
  @lead_survives_warming(player, [@number(beyond)], regions, tax)
  @edge_decides(player, board(regions), beyond)
}

proof fn Scale.number_as_board(self, units: Int, tax: Int) {
  spec number = @number(units)
  claim @are_exact([number])
    and board([number]) == number
    and @cooled_board([number], tax) == number

  @number_is_exact(units, tax)
  boards.one_region(@number(units))
}
