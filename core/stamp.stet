// Hashes a store's history, so that an id from another store isn't mistaken for one of its own.
import splitmix
import ./store { Node }

// Returns the stamp of a node that's added after the one whose stamp is `previous`.
pub fn after(previous: u64, node: Node) -> u64 {
  match node {
    :form(form) => mix_all(
      mix_all(mix(previous, 1), form.left.map(id => u64(id))),
      form.right.map(id => u64(id)),
    )
    :simple(simple) => {
      number = simple.number
      header = [2, u64(simple.heap), u64(number.exponent), u64(number.numerator.sign() + 1)]
      mix_all(mix_all(previous, header), number.numerator.magnitude.limbs)
    }
  }
}

fn mix_all(previous: u64, words: [u64]) -> u64 {
  var hash = mix(previous, u64(words.size))
  for word in words { hash = mix(hash, word) }
  hash
}

fn mix(hash: u64, word: u64) -> u64 { splitmix.mix((hash +% splitmix.increment) ^ word) }
