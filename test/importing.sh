#!/bin/sh
# Uses the library as another Stet project would.
set -eu
library=$(cd "$(dirname "$0")/.." && pwd)

stet new caller tool empty
cd caller
stet add "$library" maker/new_cars
