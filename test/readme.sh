#!/bin/sh
# README.md shows the first example's two files, and the report that they give, exactly.
set -eu
top=$(dirname "$0")/..

is_shown() {
  block=$(sed 's/^./    &/' "$1")
  case $(cat "$top/README.md") in
    *"$block"*) ;;
    *) echo "README.md doesn't show $1 as it is"; exit 1 ;;
  esac
}

"$PROGRAM" "$top/examples/first.model" "$top/examples/first.results" --brief > report
is_shown "$top/examples/first.model"
is_shown "$top/examples/first.results"
is_shown report
