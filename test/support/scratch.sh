# A script in test/ reads this in to get a folder of its own, $work, which is removed when
# the script ends.

mkdir -p tmp
work=$(mktemp -d tmp/scratch_XXXXXX)
trap 'rm -r "$work"' EXIT

# Builds one of the test programs, as $work/NAME.
build_program() {
  stet build "test_programs/$1.stet" -o "$work/$1"
}
