// The 64-bit hash that stamps and outlines are made with. It guards against chance, and not against
// someone who chooses the words.
import splitmix
import ./dyadic { Dyadic }

pub fn of_words(seed: u64, words: [u64]) -> u64 {
  var hash = mix(seed, u64(words.size))
  for word in words { hash = mix(hash, word) }
  hash
}

pub fn words_of_number(number: Dyadic) -> List<u64> {
  sign: u64 = if number.numerator.negative { 1 } else { 0 }
  [u64(number.exponent), sign].list() + number.numerator.magnitude.limbs
}

fn mix(hash: u64, word: u64) -> u64 { splitmix.mix((hash +% splitmix.increment) ^ word) }
