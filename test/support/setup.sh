# Each script in test/ and slow/ reads this in, from the project's top. It gives the script $folder,
# a temporary folder that's removed when the script ends.
set -eu

folder=$(mktemp -d)
trap 'rm -r "$folder"' EXIT

# Makes an optimized build of bench/NAME, and sets $program to its path.
build_bench() {
  program=$folder/$1
  stet build "bench/$1/main.stet" -o "$program"
}
