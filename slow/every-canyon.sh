#!/bin/sh
# Invents all 999 canyons, and checks each as the ordinary tests check a few. It takes some minutes.
set -e
copy=$(mktemp -d)
trap 'rm -rf "$copy"' EXIT
cd "$(dirname "$0")/.."
cp -R package.stet site "$copy"
cd "$copy"
for first in $(seq 1 37 999); do
  cat >> site/src/invent/invent.tests <<END

test "sweep from $first" {
  set_time_limit(20m)
  expect_sound(each($first..$((first + 37))))
}
END
done
stet test --optimized site/src/invent/invent.tests --only sweep
