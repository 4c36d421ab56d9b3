#!/bin/sh
# Starts the built server, opens its first screen in Chromium, and saves a picture in tmp/frames.png.
# It fails on a 500, or if the page is blank, or logs or throws an error.
# It's skipped if Chromium doesn't start. To have it fail instead, as in CI, remove --skip-without-chromium.
cd "$(dirname "$0")/.." || exit

# Keep Chromium's network service inside the browser's process. As a separate one, it outlives the browser
# and saves "Network Persistent State" while the profile is being removed, which then fails with ENOTEMPTY.
REAL_CHROME=${CHROME:-${CHROME_PATH:-$(command -v chromium)}}
if [ -n "$REAL_CHROME" ]; then
    unset CHROME_PATH
    export REAL_CHROME CHROME="$PWD/tmp/play-chromium"
    mkdir -p tmp
    printf '%s\n' '#!/bin/sh' 'exec "$REAL_CHROME" --enable-features=NetworkServiceInProcess2 "$@"' >"$CHROME" || exit
    chmod +x "$CHROME" || exit
fi

exec node "$STET_ROOT/web/browser/screenshots.mjs" --skip-without-chromium "$PROGRAM" tmp/frames.png
