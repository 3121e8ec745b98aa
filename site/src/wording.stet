// How figures are put into words.

// Collectors' limits are multiples of 5%, and a share that just misses one must never look as if it
// meets it. So a share is rounded down, and says so if that lands it on a limit.
pub fn share(count: Int, total: Int) -> Text {
  if count == 0 { return "0%" }
  if count * 100 % total == 0 { return "{count * 100 / total}%" }
  tenths = count * 1000 / total
  if tenths == 0 { return "under 0.1%" }
  if tenths % 50 == 0 { "over {tenths / 10}%" } else { "{tenths / 10}.{tenths % 10}%" }
}
