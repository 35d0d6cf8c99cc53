#!/bin/sh
# Releases each program that imports the package, as a user would. Run it from the project's top.
#
# Once a program has any claim of its own, its release proves the package's again, and `stet add`
# leaves out the long searches that are saved in proofs/found/. So the gate can pass while this fails.
. test/support/setup.sh

package=$PWD
cd "$folder"
stet new . tool empty > /dev/null
stet add "$package" gc/generations > /dev/null
cp package.stet package.first

# Reads the program from standard input, and gives it a claim.
release() {
  echo "Releasing $1"
  sed -e 's|^import generations|import gc/generations|' \
    -e 's|^fn main().*{$|&\n  _ = doubled(1)|' > src/main.stet
  printf '\nfn doubled(n: u8) -> Int {\n  claim result >= 0\n\n  2 * Int(n)\n}\n' >> src/main.stet

  # Only bench/memory reads a file, so only it is given more than a new project allows.
  cp package.first package.stet
  if [ "$1" = bench/memory/main.stet ]; then stet needs src/main.stet --fix > /dev/null; fi
  stet release > log 2>&1 || { cat log; exit 1; }
}

sed -n '/^```stet$/,/^```$/p' "$package/README.md" | grep -v '^```' | release "the README's example"
for program in $(git -C "$package" ls-files '*/main.stet'); do
  release "$program" < "$package/$program"
done

# A release only proves the claims that its program's calls need.
stet prove deps
