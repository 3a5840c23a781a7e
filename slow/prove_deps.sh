#!/bin/sh
# The package's claims have to be provable without proofs/found, which `stet add` leaves behind.
# This takes over a minute, so the gate doesn't run it. Run it from the project's top.
set -eu

package=$PWD
work=$(mktemp -d)
trap 'rm -rf "$work"' EXIT

stet new "$work/importer" tool empty
cd "$work/importer"
stet add "$package" local/minimiser
stet prove deps
