# What the scripts in this folder share. They run side by side in the package's folder, so each
# builds the library and the simulator in a scratch folder of its own.
set -eu

scratch=$(mktemp -d)
trap 'rm -rf "$scratch"' EXIT

compile() {
  cc -O2 -Wall -Wextra -Werror -iquote "$scratch/c" "hosts/c/$1.c" "$scratch/c/libcoalescer.a" \
    -pthread -o "$scratch/$1"
}

stet build --lib c coalescer.stet -o "$scratch/c"
compile replay

# Each workload begins with its device and its ration. Here ; may stand for the end of a line.
# The device of hosts/c/morning.txt, whose tick is a second.
morning_device='depth 30 50 0; depth 8 300 2; depth 2 1500 30; radio 2000 400 12'
# A similar one with two depths, whose tick is a millisecond.
millisecond_device='depth 30 50 0; depth 2 1500 30000; radio 2000 400 12000'
# One for checks that don't look at the costs.
plain_device='depth 1 1 0; radio 100 1 50'

# Runs the simulator on standard input, with any options.
replay() { tr ';' '\n' | "$scratch/replay" "$@"; }

# Prints the summary of the workload in $1.
summary() { printf '%s\n' "$1" | replay -q; }

fail() {
  echo "$1" >&2
  exit 1
}
