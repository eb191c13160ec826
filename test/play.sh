#!/bin/sh
# Starts the built server, opens its first screen in Chromium, and saves a picture in tmp/frames.png.
# It fails on a 500, or if the page is blank, or logs or throws an error.
# It's skipped if Chromium doesn't start. To have it fail instead, as in CI, remove --skip-without-chromium.
cd "$(dirname "$0")/.." || exit

# The screenshot script kills only Chromium's main process, and deletes its profile at once. So keep
# the network service in that process, or it lives on to save a file there, and the deleting can fail.
if REAL_CHROME=$(command -v "${CHROME:-${CHROME_PATH:-chromium}}"); then
    export REAL_CHROME CHROME="$PWD/tmp/chromium"
    mkdir -p tmp || exit
    cat > "$CHROME" <<'END' || exit
#!/bin/sh
exec "$REAL_CHROME" --enable-features=NetworkServiceInProcess2 "$@"
END
    chmod +x "$CHROME" || exit
fi

exec node "$STET_ROOT/web/browser/screenshots.mjs" --skip-without-chromium "$PROGRAM" tmp/frames.png
