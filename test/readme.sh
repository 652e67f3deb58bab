# Helpers for the scripts that run README.md's examples. They load this file from the package's top.
readme=$PWD/README.md

# Prints the first block in a language under a heading of the README, and fails if there's none.
readme_block() {
  awk -v heading="## $1" -v fence="\`\`\`$2" '
    inside && /^```/ { found = 1; exit }
    inside { print; next }
    /^## / { is_under = $0 == heading }
    is_under && $0 == fence { inside = 1 }
    END { exit !found }' "$readme" && return
  echo "README.md has no $2 block under \"$1\"" >&2
  exit 1
}
