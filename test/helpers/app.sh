# A script sources this from the package's folder, and is then in an empty program that has added
# the urn. That's from its folder, or from URN_HOST if that names where it was published.
# URN_MARK may be `trusted`.

package=$PWD
scratch=$(mktemp -d)
trap 'rm -rf "$scratch"' EXIT

stet new "$scratch/app" tool empty
cd "$scratch/app"
if [ -n "${URN_HOST:-}" ]; then
  urn=author/urn
  echo "source author $URN_HOST" >> package.stet
  stet add "$URN_HOST" $urn
else
  urn=local/urn
  stet add "$package" $urn
fi

if [ -n "${URN_MARK:-}" ]; then
  sed "s|^package $urn .*|& $URN_MARK|" package.stet > "$scratch/marked"
  mv "$scratch/marked" package.stet
  grep -q "$URN_MARK\$" package.stet
fi

# Copies its input, with only the name that it imports the urn by changed.
as_imported() { sed -E "s#^import (local/)?urn#import $urn#"; }

# README.md names each example in a comment on the line before it.
examples=$(sed -n 's/^<!-- example: \(.*\) -->$/\1/p' "$package/README.md")
if [ "$(echo "$examples" | sort -u | grep -c .)" != "$(grep -c '^```stet' "$package/README.md")" ]; then
  echo "Each example in README.md needs a name of its own"
  exit 1
fi

# Prints the example that has this name.
example() {
  sed -n "/^<!-- example: $1 -->\$/,/^\`\`\`\$/p" "$package/README.md" | sed '1,2d;$d' | as_imported
}

# Releases with no proofs from earlier runs, as a new user does. Those could hide a search that fails.
release_afresh() {
  rm -rf proofs "$scratch/cache"
  STET_CACHE=$scratch/cache stet release "$@"
}
