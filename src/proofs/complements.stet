// Lemmas for the vector kernel.
part of complements

proof fn one_more_hit(hits: [Hit], hit: Hit, low: [Int], high: [Int], total: Int) {
  require are_first_hits(hits, low, high, total)
  require resumes_at(hits, hits.size) <= hit.low < low.size, hit.high < high.size
  require low[hit.low] + high[hit.high] == total
  require has_no_hit(low, high, total, resumes_at(hits, hits.size), hit.low)
  claim are_first_hits(hits + [hit], low, high, total)
}
