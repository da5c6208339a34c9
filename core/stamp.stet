// Hashes a store's history, so that an id from another store isn't mistaken for one of its own.
import ./hashing
import ./simple { Simple }
import ./store { Node }

// Returns the stamp of a node that's added after the one whose stamp is `previous`.
pub fn after(previous: u64, node: Node) -> u64 { hashing.of_words(previous, words_of(node)) }

fn words_of(node: Node) -> List<u64> {
  match node {
    :form(form) => [1, u64(form.left.size)].list() + (form.left + form.right).map(id => u64(id))
    :simple(Simple { number, heap }) => [2, u64(heap)].list() + hashing.words_of_number(number)
  }
}

// Nothing about a node is left out of its stamp.
pub proof fn words_tell_nodes_apart(a: Node, b: Node) {
  claim if words_of(a) == words_of(b) { a == b }
}
