// Draws tangled heaps, as models.

import random
import ./model { Node }

// Some records are longer than a block of marks, and some data looks like headers and links.
pub fn random_nodes(edit rng: random.Rng) -> List<Node> {
  count = 1 + rng.below(24)
  var nodes = List<Node>()
  for index in 0..count {
    link_count = if index == 0 { 3 } else { rng.below(4) }
    word_count = if index == 0 {
      0
    } else {
      rng.below(if rng.below(12) == 0 { 140 } else { 4 })
    }

    nodes.push(Node {
      links: List.filled_by(link_count, _ => random_link(edit rng, count)),
      words: List.filled_by(word_count, _ => random_word(edit rng)),
    })
  }

  nodes
}

pub fn random_link(edit rng: random.Rng, count: Int) -> Int? {
  if rng.below(5) == 0 { none } else { rng.below(count) }
}

pub fn random_word(edit rng: random.Rng) -> u64 {
  high = [0, 1, 5, 0xffff_ffff][rng.below(4)]
  (u64(high) << 32) | u64(rng.below(50))
}
