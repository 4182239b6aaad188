#!/bin/sh
# Runs the built program, $PROGRAM, on long and deep pages, where slow or recursive code would fail.
set -eu

repeat() { awk -v count="$1" -v text="$2" 'BEGIN { while (count-- > 0) printf "%s", text }'; }

section='<h2>Fees</h2><p>Pay online. You cannot get a refund if:<ul><li>you are late<li>it is used</ul>'
{ repeat 100000 "$section"; echo '<h2>Rules</h2><p>Not if:<ul><li>you have a visa'; } > long.html
timeout 60 "$PROGRAM" long.html visa refund > out
grep -qF 'Not if:' out
grep -qF 'you have a <mark>visa</mark></p>' out

{ echo '<title>Deep</title>'; repeat 100000 '<ul><li><b>step</i>'; echo ' visa'; } > deep.html
timeout 60 "$PROGRAM" deep.html visa | grep -qxF '<p class="excerpt title">Deep</p>'
timeout 60 "$PROGRAM" deep.html visa --length 9223372036854775807 > out
test "$(grep -c step out)" = 100000

# Every list needs one long introduction, and a chain of notes that doesn't lead back to it.
{
  echo '<title>Notes</title><h2>Rules</h2><p>'; repeat 50000 'Read this. '
  echo 'Not if:<ul><li>x</ul><p>A note'; repeat 50000 '<p>or this<ul><li>a visa</ul>'
  echo '<ul><li>a fee'
} > notes.html
timeout 60 "$PROGRAM" notes.html visa | grep -qxF '<p class="excerpt title">Notes</p>'
timeout 60 "$PROGRAM" notes.html visa fee --length 9223372036854775807 > out
grep -qF 'Not if:' out
test "$(grep -c 'or this' out)" = 50000

{ repeat 50000 '<p>(1) Can if<p>(a) you hold:<p>(i) this'; echo '<p>(2) Not if<p>(a) a visa'; } > typed.html
timeout 60 "$PROGRAM" typed.html visa | grep -qxF '<p class="excerpt">… (2) Not if<br>'

# The last item needs a note and an introduction at each level of the boxes before it.
{
  repeat 2000 '<p>Not if:<p>One<p>Two<aside>'; echo 'See:'
  repeat 2000 '</aside><p>A note<ul><li>this:</ul>'; echo '<p>A visa'
} > boxes.html
timeout 20 "$PROGRAM" boxes.html visa --length 9223372036854775807 > out
test "$(grep -c 'Not if:' out)" = 2000

# Clauses start again without nesting ever deeper, under bold headings that replace each other.
{
  repeat 50000 '<p><b>Rules</b><p>1. Can if<br>1.1 you hold<br>1. this<br>2 More<br>2.1 that'
  echo '<h2>Last</h2><p>2. Not if<p>2.1 a visa'
} > decimal.html
timeout 60 "$PROGRAM" decimal.html visa | grep -qxF '2. Not if<br>'

# Nothing here is ever closed.
{
  repeat 100000 '<svg><g>'; echo '<p>'; repeat 100000 "A (b 'c “d. "
  repeat 100000 '<ruby>e<rt>f<rb>'; echo '. A visa.'
} > unclosed.html
timeout 60 "$PROGRAM" unclosed.html visa | grep -qxF '<p class="excerpt">… A <mark>visa</mark>.</p>'

timeout 60 "$PROGRAM" --natural long.html 'do I get refunds' '"have a visa"' > out
grep -qF '<mark>refund</mark>' out
grep -qF 'you <mark>have a visa</mark></p>' out

# A long phrase nearly matches at every word, and each short one ends all of the longer ones.
{ echo '<title>Echo</title><p>'; repeat 1000000 'no '; echo 'visa'; } > echo.html
timeout 20 "$PROGRAM" --natural echo.html "\"$(repeat 20000 'no ') visa\"" -n 9999999 > out
test "$(sed 's/.*<mark>//' out | wc -w)" = 20001
nested=$(for count in $(seq 200); do printf '"%s" ' "$(repeat "$count" 'no ')"; done)
timeout 20 "$PROGRAM" --natural echo.html "$nested" -n 9999999 > out
test "$(grep -o '<mark>' out | wc -l)" = 1

# Every sentence needs a heading with thousands of the words that were typed.
{ echo '<title>Many</title><h1>'; seq 5000; echo '</h1>'; repeat 200000 '<p>Fees.'; } > many.html
timeout 20 "$PROGRAM" --natural many.html fee $(seq 5000) | grep -qxF '<p class="excerpt title">Many</p>'

# One list runs far past the Roman numerals, and then lists nest ever deeper.
{
  echo '<title>Steps</title><ol type=I>'; repeat 500000 '<li>Wait.'; echo '<li>A visa</ol>'
  repeat 100000 '<ol type=a start=999999><li>step'; echo ' fee'
} > steps.html
timeout 60 "$PROGRAM" steps.html visa | grep -qxF '<p class="excerpt">… 500001. A <mark>visa</mark> …</p>'
timeout 60 "$PROGRAM" steps.html fee --length 9223372036854775807 > out
test "$(grep -c 'bdwgm\. step' out)" = 100000

# Every row passes 50,000 merged cells, and a staircase of them grows by one in each row.
{
  echo '<title>Wide</title><table><tr>'; repeat 50000 '<td rowspan=0 colspan=1000>'
  repeat 60000 '<tr><td rowspan=0></td>'; echo '<tr><td>A visa'
} > merged.html
timeout 20 "$PROGRAM" merged.html visa > out
grep -qF "$(repeat 20 '| ')A <mark>visa</mark></p>" out
test "$(tr -cd '|' < out | wc -c)" = 20

# Each section's heading has a table of its own, and the last table has a very long header row.
{
  repeat 50000 '<table><tr><td><h2>Can</h2></table><p>Adults.</p>'
  echo '<table><tr><td><h2>Cannot</h2></table><p>A visa<table><tr><th><h3>A</h3><th><ul>'
  repeat 50000 '<li>this'; echo '</ul>'; repeat 50000 '<tr><td><h3>B</h3><tr><td>C'; echo ' fee'
} > rows.html
timeout 20 "$PROGRAM" rows.html visa | grep -qxF '<p class="excerpt">… <b>Cannot</b><br>'
timeout 20 "$PROGRAM" rows.html fee --length 9223372036854775807 > out
test "$(grep -c this out)" = 50000
test "$(grep -c '<b>B</b>' out)" = 1

# One item goes on for many paragraphs, and then each step starts with another.
{
  echo '<p>Not if:<p>(a) you'; repeat 100000 '<p>go on'; echo '<p>(b) a visa<h2>Steps</h2>'
  repeat 100000 '<ol><li>'; echo 'Pay.'
} > wrapped.html
timeout 20 "$PROGRAM" wrapped.html visa | grep -qxF '<p class="excerpt">Not if: …<br>'
timeout 20 "$PROGRAM" wrapped.html steps | grep -qxF '<p class="excerpt">… <b><mark>Steps</mark></b> …</p>'
timeout 20 "$PROGRAM" wrapped.html steps --length 9223372036854775807 > out
test "$(grep -cxF '1.<br>' out)" = 99999
