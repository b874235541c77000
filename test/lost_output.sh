#!/bin/sh
# A settlement that can't be written out exits with 3, so that nobody takes it for complete.
if [ ! -w /dev/full ]; then
  echo "there is no full device to write to" > "$SKIP_FILE"
  exit 0
fi

echo '{"as_of": "2027-01-08", "zones": [], "plots": []}' | "$PROGRAM" - > /dev/full 2> errors
[ $? -eq 3 ] && grep -q "the output is incomplete" errors
