part of pairs

proof fn wider_pairs_overlook_no_more(
  pair: Pair,
  real: [Turn],
  drawn: [Turn],
  parts: [Pair],
  wholes: [Pair],
) {
  require pair.is_not_overlooked(real, drawn, parts)
  require every part in parts {
    any whole in wholes { whole.includes(part) }
  }

  claim pair.is_not_overlooked(real, drawn, wholes)
}
