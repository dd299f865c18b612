#!/bin/sh
# Releases everything.stet and README.md's first three programs, as a user would. Run this from the
# package's folder after a change to a claim or a proof. It takes over a minute with an empty cache,
# so the gate leaves it out.
set -e
test/importers.sh "$PWD/slow/everything.stet" "all the same: true"
test/importers.sh ../readme1.stet "the same picture: true"
test/importers.sh ../readme2.stet "lost rows 0 to 255"
test/importers.sh ../readme3.stet "a strip of 800 by 100"
