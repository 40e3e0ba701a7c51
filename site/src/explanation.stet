// A passage's explanation, which is part of its answer. A teacher may leave it out.
pub view Explanation(words: Str) {
  if not words.is_empty() {
    <p class="explanation"><strong>"What happened. "</strong>{words}</p>
  }
}
