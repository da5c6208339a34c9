// Hashes a store's history, so that an id from another store isn't mistaken for one of its own.
import splitmix
import ./dyadic { Dyadic }
import ./simple { Simple }
import ./store { Node }

// Returns the stamp of a node that's added after the one whose stamp is `previous`.
pub fn after(previous: u64, node: Node) -> u64 { of_words(previous, words_of(node)) }

pub fn of_words(seed: u64, words: [u64]) -> u64 {
  var hash = mix(seed, u64(words.size))
  for word in words { hash = mix(hash, word) }
  hash
}

fn words_of(node: Node) -> List<u64> {
  match node {
    :form(form) => [1, u64(form.left.size)].list() + (form.left + form.right).map(id => u64(id))
    :simple(Simple { number, heap }) => [2, u64(heap)].list() + words_of_number(number)
  }
}

pub fn words_of_number(number: Dyadic) -> List<u64> {
  sign: u64 = if number.numerator.negative { 1 } else { 0 }
  [u64(number.exponent), sign].list() + number.numerator.magnitude.limbs
}

// Nothing about a node is left out of its stamp.
pub proof fn words_tell_nodes_apart(a: Node, b: Node) {
  claim if words_of(a) == words_of(b) { a == b }
}

fn mix(hash: u64, word: u64) -> u64 { splitmix.mix((hash +% splitmix.increment) ^ word) }
