# What the scripts in test/ share. Each starts in the package's folder, and sources this first. It's
# then in an empty folder, which is removed when it ends.
set -e

package=$PWD
scratch=$(mktemp -d)
trap 'rm -rf "$scratch"' EXIT
cd "$scratch"

# Copies the package's code to this folder, where a script can tamper with it.
copy_package() {
  mkdir "$1"
  cp -R "$package"/*.stet "$package/proofs" "$1"
}

# Makes a program that imports the package in this folder as local/listing, and goes into it.
enter_importer() {
  stet new importer tool empty
  cd importer
  rm -f src/*.tests
  stet add "$1" local/listing
}

# `fill` is checked anew for each source, and no importer may get a warning about it.
expect_no_warning() {
  stet check -v > checked 2>&1
  if grep '^deps/.*: warning:' checked; then exit 1; fi
}

# Prints README.md's block of this language and number.
readme_block() {
  awk -v fence="\`\`\`$1" -v number="$2" '
    /^```/ { is_wanted = $0 == fence && ++blocks == number; next }
    is_wanted
  ' "$package/README.md"
}

# Prints README.md's example of this number, as a whole program. One that has no import goes with
# the first example's users.
readme_program() {
  if ! readme_block stet "$1" | grep -q '^import'; then
    readme_block stet 1 | sed '/^fn main/,$d'
  fi

  readme_block stet "$1"
}
