#!/bin/sh
# Building is linear and a draw is constant. So each item and each draw should take as many
# instructions in a table of 2^18 items as in one of 2^9. Counts don't depend on the cache or on how
# busy the machine is, so the limit can be tight. Sorting the weights would make a build 110%.
#
# A deal may grow with the logarithm of the size, which is twice as much for the large table.
# A boost is linear, so it has the same limit as building.
set -eu

small=512
large=262144
max_percent=105
max_deal_percent=200

if ! command -v valgrind > /dev/null; then
  echo "valgrind isn't installed, so only test/large.stet checks the speed" > "$SKIP_FILE"
  exit 0
fi

folder=$(mktemp -d)
trap 'rm -rf "$folder"' EXIT
stet build bench/work.stet -o "$folder/work"

# Prints the instructions of one run.
count() {
  valgrind --tool=cachegrind --cache-sim=no --cachegrind-out-file="$folder/counts" \
    "$folder/work" "$@" > "$folder/log" 2>&1 || { cat "$folder/log" >&2; exit 1; }
  sed -n 's/^summary: //p' "$folder/counts"
}

status=0
for shape in equal scattered rising stepping_down one_giant long_chain; do
  small_before=0
  large_before=0
  for stage in entries build draws find_cuts draws_at_cuts deals boosts; do
    small_total=$(count $shape $small $stage)
    large_total=$(count $shape $large $stage)
    small_work=$((small_total - small_before))
    large_work=$((large_total - large_before))
    small_before=$small_total
    large_before=$large_total

    # These two only set up the stage after them.
    case $stage in entries | find_cuts) continue ;; esac

    limit=$max_percent
    if [ $stage = deals ]; then limit=$max_deal_percent; fi

    percent=$((100 * large_work / small_work))
    echo "$shape $stage: $small_work instructions if small, $large_work if large ($percent%)"
    if [ "$small_work" -le 0 ] || [ "$large_work" -le 0 ] || [ "$percent" -gt $limit ]; then
      echo "  That should be above 0 and at most $limit%."
      status=1
    fi
  done
done

exit $status
