#!/bin/sh
# Starts the built server, opens its first screen in Chromium, and saves a picture in tmp/frames.png.
# It fails on a 500, or if the page is blank, or logs or throws an error.
# It's skipped if Chromium doesn't start. To have it fail instead, as in CI, remove --skip-without-chromium.
cd "$(dirname "$0")/.." || exit

# Removing Chromium's profile at the end sometimes fails with ENOTEMPTY, more often on a busy machine.
# That says nothing about the page, so that failure alone is tried again. A whole run has to pass.
for _ in 1 2 3 4 5 6 7 8 9 10; do
  output=$(node "$STET_ROOT/web/browser/screenshots.mjs" --skip-without-chromium "$PROGRAM" tmp/frames.png 2>&1)
  status=$?
  case $output in
    *"ENOTEMPTY: directory not empty, rmdir "*/browser-*) ;;
    *) break ;;
  esac
done
printf '%s\n' "$output"
exit $status
