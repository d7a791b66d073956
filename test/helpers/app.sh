# A script sources this from the package's folder, and is then in an empty program that has added
# the urn. That's from its folder, or from URN_HOST if that names where it was published.
# URN_MARK may be `trusted`.

package=$PWD
scratch=$(mktemp -d)
trap 'rm -rf "$scratch"' EXIT

stet new "$scratch/app" tool empty
cd "$scratch/app"
if [ -n "${URN_HOST:-}" ]; then
  urn=author/urn
  echo "source author $URN_HOST" >> package.stet
  stet add "$URN_HOST" $urn
else
  urn=local/urn
  stet add "$package" $urn
fi

if [ -n "${URN_MARK:-}" ]; then
  sed "s|^package $urn .*|& $URN_MARK|" package.stet > "$scratch/marked"
  mv "$scratch/marked" package.stet
  grep -q "$URN_MARK\$" package.stet
fi

# Copies its input, with only the name that it imports the urn by changed.
as_imported() { sed -E "s#^import (local/)?urn#import $urn#"; }

example_count=$(grep -c '^```stet$' "$package/README.md")

# Prints one of the README's examples, counting from 1.
example() {
  awk -v wanted="$1" '/^```/ { inside = /stet/ && ++seen == wanted; next } inside' \
    "$package/README.md" | as_imported
}

# Releases with no proofs from earlier runs, as a new user does. Those could hide a search that fails.
release_afresh() {
  rm -rf proofs "$scratch/cache"
  STET_CACHE=$scratch/cache stet release "$@"
}
