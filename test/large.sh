#!/bin/sh
# Runs emails of 25 MB, the most that mail services commonly carry, through the built program.
set -eu

echo sikapay.com.gh > ours
row='<table style="width:100%;font-size:14px"><tr><td style="padding:4px">Dear customer, your
statement is ready. <a href="https://help.sikapay.com.gh/statements?month=12">Open it</a></table>'
yes "$row" | head -n 270000 > large.html
echo '<a href="https://evil.com/">Last</a>' >> large.html

code=0
"$PROGRAM" --domains ours large.html > out || code=$?
test "$code" = 1
test "$(head -n 1 out)" = 'SUSPICIOUS: 1 warning.'
grep -qF 'True host: evil[.]com' out
test "$(grep -cF 'True host: help[.]sikapay[.]com[.]gh' out)" = 135000

# The same size in words that have to be searched, with the scam in the last of Outlook's passages.
row='<p>Dial *170# or ask Mr.Mensah for bill.pdf. <!--[if mso]>Thanks.Please dial *170*6#.<![endif]-->'
yes "$row" | head -n 255000 > words.html
echo '<!--[if mso]>Pay at evil.zone/login<![endif]-->' >> words.html

code=0
"$PROGRAM" --domains ours words.html > out || code=$?
test "$code" = 1
test "$(head -n 1 out)" = 'SUSPICIOUS: 2 warnings.'
grep -qF 'True host: evil[.]zone' out
grep -qF 'the USSD code *170*6#' out

# Addresses that touch links, and then one word with a great many links and hosts in it.
yes '<p>Go to sikapay.com.gh<a href="//sikapay.com.gh/">/help</a>, or <b>call</b>.' | head -n 150000 > touching.html
seq 50000 | sed 's|.*|<a href=//sikapay.com.gh/&>x://sikapay.com.gh,h&.t</a>op,|' | tr -d '\n' >> touching.html
echo ' <a href="//sikapay.com.gh/">Help</a>https://evil.top/login' >> touching.html

code=0
"$PROGRAM" --domains ours touching.html > out || code=$?
test "$code" = 1
test "$(head -n 1 out)" = 'SUSPICIOUS: 2 warnings.'
grep -qF 'the label shows h50000[.]top' out
grep -qF 'True host: evil[.]top' out
