import fnv

// The script is part of each recipe that clears, so any edit to it discards users' caches. Change
// this hash only if that's meant. test/clearing.stet and test/links.stet try what the script does.
test "the script's text stays the same, so that users keep their caches" {
  expect fnv.hash_64(clearing_script) == 7537232274081976732
}

test mount_source {
  "/app/data"       => "/app/data"
  "/app/-x/.y"      => "/app/-x/.y"
  "/app/my data/db" => "/"
  "/app/a,rw=true"  => "/app"
  "/app/web/é"      => "/app/web"
  "/$HOME/data"     => "/"
}
