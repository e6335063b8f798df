#!/bin/sh
# A month of 1,000 racks: 89 million cord readings, 100 changes, and 5 more that are planned.
# Set PROGRAM to the built server, and PORT to a free port. It takes ten to fifteen minutes.
set -e
exec "$(dirname "$0")/../test/large_site.py" 744 100 5
