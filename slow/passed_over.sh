#!/bin/sh
# Runs test/passed_over.sh with 1,000 steps beside the still revolve. It needs an optimized build.
exec "$(dirname "$0")/../test/passed_over.sh" 500
