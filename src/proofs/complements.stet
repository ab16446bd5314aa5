// Lemmas for the vector kernel.
part of complements

proof fn tags_add_up(a: Int, b: Int, total: Int) {
  require a + b == total
  claim u16.wrap(total) -% u16.wrap(a) == u16.wrap(b)
}

proof fn one_more_hit(hits: [Hit], hit: Hit, low: [Int], high: [Int], total: Int) {
  require are_first_hits(hits, low, high, total)
  require resumes_at(hits, hits.size) <= hit.low < low.size, hit.high < high.size
  require low[hit.low] + high[hit.high] == total
  require has_no_hit(low, high, total, resumes_at(hits, hits.size), hit.low)
  claim are_first_hits(hits + [hit], low, high, total)
}
