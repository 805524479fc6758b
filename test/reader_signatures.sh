#!/bin/sh
# Looks for a public reading function that could panic though reader_proof.stet's proof passes.
set -e

# The proof supposes that a `require` is met, and that each argument fits its type. What a receiver
# is sent needn't do either, so a parameter must take any bytes or any Int. Nor does the proof reach
# listing.stet or its part, where each function that doesn't fill a buffer has to make the claim.
awk '
  function reject(why) { print why; status = 1 }

  /^[A-Za-z]/ { name = "" }
  /^(pub|export) (inline )?fn / && !/ fn fill(_closed)?</ {
    name = FILENAME ": " $0
    if (FILENAME != "reader.stet") unclaimed[name] = 1
    in_signature = 1
  }
  in_signature {
    parameters = $0
    if (sub(/\{.*/, "", parameters)) in_signature = 0
    gsub(/: ((Int|\[u8\]|Layout)[,)]|fn\()/, "", parameters)
    if (parameters ~ /:/) reject(name " has a parameter that could refuse what was sent")
  }
  name && /(^|[{;]) *(proved )?require / { reject(name " has a `require`") }
  /^  claim never panics$/ { delete unclaimed[name] }
  END {
    for (name in unclaimed) reject(name " needs `claim never panics`")
    exit status
  }
' reader.stet listing.stet promises.stet

if grep -h '^pub type .* = reader\.' listing.stet promises.stet |
    grep -vxFf test/reader_proof.stet; then
  echo "test/reader_proof.stet has to export that too"
  exit 1
fi
