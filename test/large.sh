#!/bin/sh
# Runs a 25 MB email, the most that mail services commonly carry, through the built program.
set -eu

echo sikapay.com.gh > ours
row='<table style="width:100%;font-size:14px"><tr><td style="padding:4px">Dear customer, your
statement is ready. <a href="https://help.sikapay.com.gh/statements?month=12">Open it</a></table>'
yes "$row" | head -n 270000 > large.html
echo '<a href="https://evil.com/">Last</a>' >> large.html

code=0
"$PROGRAM" --domains ours large.html > out || code=$?
test "$code" = 1
test "$(head -n 1 out)" = 'SUSPICIOUS: 1 warning.'
grep -qF 'True host: evil[.]com' out
test "$(grep -cF 'True host: help[.]sikapay[.]com[.]gh' out)" = 135000
