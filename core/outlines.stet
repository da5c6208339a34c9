// Hashes games so that those which may cancel can be matched, without making any new ones.
part of store

// A hash of a game, and one of its negative. Adding a number to the game changes neither. So if two
// games add up to a number, each one's shape is the other's mirror.
pub data Outline { shape: u64, mirror: u64 }

// It keeps its own list of what's left to do, so that it works on a form of any depth.
pub fn Store.outline(edit self, id: Id) -> Outline {
  if @outlines.get(id) is some(known) { return known }

  var waiting = [id].list()
  while waiting.pop() is some(next) {
    if @outlines.has(next) { continue }
    match @nodes[next] {
      :simple(Simple { heap, .. }) => @outlines[next] = Outline {
        shape: u64(heap),
        mirror: u64(heap),
      }
      :form(form) => {
        proof @node_facts(next)
        missing = (form.left + form.right).filter(move => not @outlines.has(move))
        if missing.is_empty() {
          @outlines[next] = Outline {
            shape: @hash_for(:left, next, form),
            mirror: @hash_for(:right, next, form),
          }
        } else {
          waiting.push(next)
          waiting += missing
        }
      }
    }
  }

  @outlines[id]
}

// A hash of a form as one player sees it: who has each move, what it does to this player's stop,
// and what it leaves. The moves' hashes are added up, since their order differs from form to form.
fn Store.hash_for(self, player: Player, id: Id, form: Form) -> u64 {
  proved require @has(id), @has_form(form)

  var hash: u64 = 0
  for side, mover in [player, player.opponent()] {
    for move in form.moves(mover) {
      gain = @stored_stop(move, player).subtract(@stored_stop(id, player)).toward(player)
      reached = if player is :left { @outlines[move].shape } else { @outlines[move].mirror }
      hash = hash +% hashing.of_words(reached, [u64(side)].list() + hashing.words_of_number(gain))
    }
  }

  hash
}
