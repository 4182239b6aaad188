#!/bin/sh
# Tests the output and exit codes of the built program, $PROGRAM. It runs in an empty folder.
set -eu

echo '<title>Permits</title><p>You cannot apply if:<ul><li>you have a visa</ul>' > page.html
cat > expected <<'END'
<p class="excerpt">You cannot apply if:<br>
• you have a <mark>visa</mark></p>
END

"$PROGRAM" page.html visa | diff expected -
"$PROGRAM" - visa --length 1 < page.html | grep -qxF '<p class="excerpt title">…</p>'
"$PROGRAM" - visa < page.html | diff expected -

code=0
"$PROGRAM" missing.html visa 2> err || code=$?
test "$code" = 1
grep -qF 'no such file or folder' err
