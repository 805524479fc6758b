#!/bin/sh
# Looks for a public reading function that could panic though reading.stet's proof passes.
set -e

# The proof supposes that a `require` is met, and a damaged reply needn't meet one. Nor does it
# reach listing.stet, where each function that doesn't fill a buffer has to make the claim itself.
awk '
  function reject(why) { print why; status = 1 }

  /^[A-Za-z]/ { name = "" }
  /^(pub|export) (inline )?fn / && !/ fn fill(_closed)?</ {
    name = FILENAME ": " $0
    if (FILENAME == "listing.stet") unclaimed[name] = 1
  }
  name && /(^|[{;]) *(proved )?require / { reject(name " has a `require`") }
  /^  claim never panics$/ { delete unclaimed[name] }
  END {
    for (name in unclaimed) reject(name " needs `claim never panics`")
    exit status
  }
' reader.stet listing.stet

if grep '^pub type .* = reader\.' listing.stet | grep -vxFf test/reading.stet; then
  echo "test/reading.stet has to export that too"
  exit 1
fi
