#!/bin/sh
# A script within the default limit has to fit the web's much smaller stacks too.
set -e
stet test test/nesting.tests --js
stet test test/nesting.tests --wasm
