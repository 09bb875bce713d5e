import fnv

// The script is part of each recipe that clears, so any edit to it discards users' caches. Change
// this hash only if that's meant. test/clearing.stet and test/links.stet try what the script does.
test "the script's text stays the same, so that users keep their caches" {
  expect fnv.hash_64(clearing_script()) == 7537232274081976732
}
