#!/bin/sh
# Starts the built server, opens its first screen in Chromium, and saves a picture in tmp/frames.png.
# It fails on a 500, or if the page is blank, or logs or throws an error.
# It's skipped if Chromium doesn't start. To have it fail instead, as in CI, remove --skip-without-chromium.
cd "$(dirname "$0")/.." || exit

# Chromium's helper processes can still be writing to its profile after it has stopped, which is
# when the script below deletes that folder, and fails with ENOTEMPTY. So Chromium is started with a
# fresh profile elsewhere in TMPDIR, which stet removes later.
if REAL_CHROME=$(command -v "${CHROME:-chromium}"); then
  folder=$(mktemp -d "${TMPDIR:-/tmp}/chromium.XXXXXX") || exit
  export REAL_CHROME CHROME="$folder/start"
  cat > "$CHROME" <<'END' || exit
#!/bin/sh
for argument do
  shift
  case $argument in --user-data-dir=*) argument="--user-data-dir=$(dirname "$0")/profile" ;; esac
  set -- "$@" "$argument"
done
exec "$REAL_CHROME" "$@"
END
  chmod +x "$CHROME" || exit
fi

exec node "$STET_ROOT/web/browser/screenshots.mjs" --skip-without-chromium "$PROGRAM" tmp/frames.png
