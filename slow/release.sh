#!/bin/sh
# Releases each program that imports the package, as a user would. Run it from the project's top.
#
# Once a program has any claim of its own, its release proves the package's again, and `stet add`
# leaves out the long searches that are saved in proofs/found/. So the gate can pass while this fails.
. test/support/setup.sh

package=$PWD
cd "$folder"
stet new . tool empty > /dev/null
stet add "$package" gc/generations > /dev/null
cp package.stet package.first

# Reads the program from standard input, and gives it a claim.
release() {
  echo "Releasing $1"
  sed -e 's|^import generations|import gc/generations|' \
    -e 's|^fn main().*{$|&\n  _ = doubled(1)|' > src/main.stet
  printf '\nfn doubled(n: u8) -> Int {\n  claim result >= 0\n\n  2 * Int(n)\n}\n' >> src/main.stet
  stet release > log 2>&1 || { cat log; exit 1; }
}

sed -n '/^```stet$/,/^```$/p' "$package/README.md" | grep -v '^```' | release "the README's example"
for program in $(git -C "$package" ls-files '*/main.stet'); do
  # A program gets what a new project allows, and the lines of any limits.txt beside it.
  sed "/^limits /r $package/${program%/*}/limits.txt" package.first > package.stet
  release "$program" < "$package/$program"
done

# A release only proves the claims that its program's calls need.
stet prove deps
