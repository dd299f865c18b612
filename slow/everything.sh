#!/bin/sh
# Releases everything.stet as a user would. Run this from the package's folder after a change to a
# claim or a proof. It takes over a minute with an empty cache, so the gate leaves it out.
exec test/importers.sh slow/everything.stet "all the same: true"
