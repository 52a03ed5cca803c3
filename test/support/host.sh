# For a script to read with `.`, from the top of the package. It moves to a new, empty program that
# has added the package as local/claimheap, and deletes that program when the script ends.
package=$PWD
host=$(mktemp -d)
trap 'rm -rf "$host"' EXIT
cd "$host"
mkdir src
cp "$package/package.stet" .
stet add "$package" local/claimheap
