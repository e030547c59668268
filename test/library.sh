#!/bin/sh
# Adds the library to a new project, as a user would, and runs README.md's example there.
set -eu

project=$(cd "$(dirname "$0")/.." && pwd)
stet new "$DATA/user" tool empty
cd "$DATA/user"
stet add "$project" acme/invoices

sed -n '/^```stet$/,/^```$/p' "$project/README.md" | grep -v '^```' > src/example.tests
grep -q '^test ' src/example.tests
stet test
