#!/bin/sh
# Runs emails of 25 MB, the most that mail services commonly carry, through the built program.
set -eu

echo sikapay.com.gh > ours

# Takes a file, the count in its verdict, and then each text that its report must have.
expect_suspicious() {
  code=0
  "$PROGRAM" --domains ours "$1" > out || code=$?
  test "$code" = 1
  test "$(head -n 1 out)" = "SUSPICIOUS: $2."
  shift 2
  for text in "$@"; do grep -qF "$text" out; done
}

row='<table style="width:100%;font-size:14px"><tr><td style="padding:4px">Dear customer, your
statement is ready. <a href="https://help.sikapay.com.gh/statements?month=12">Open it</a></table>'
yes "$row" | head -n 270000 > large.html
echo '<a href="https://evil.com/">Last</a>' >> large.html
expect_suspicious large.html '1 warning' 'True host: evil[.]com'
test "$(grep -cF 'True host: help[.]sikapay[.]com[.]gh' out)" = 135000

# The same size in words that have to be searched, with the scam in the last of Outlook's passages.
row='<p>Dial *170# or ask Mr.Mensah for bill.pdf. <!--[if mso]>Thanks.Please dial *170*6#.<![endif]-->'
yes "$row" | head -n 255000 > words.html
echo '<!--[if mso]>Pay at evil.zone/login<![endif]-->' >> words.html
expect_suspicious words.html '2 warnings' 'True host: evil[.]zone' 'the USSD code *170*6#'

# Addresses that touch links, and then one word with a great many links and hosts in it.
yes '<p>Go to sikapay.com.gh<a href="//sikapay.com.gh/">/help</a>, or <b>call</b>.' | head -n 150000 > touching.html
seq 50000 | sed 's|.*|<a href=//sikapay.com.gh/&>x://sikapay.com.gh,h&.t</a>op,|' | tr -d '\n' >> touching.html
echo ' <a href="//sikapay.com.gh/">Help</a>https://evil.top/login' >> touching.html
expect_suspicious touching.html '2 warnings' 'the label shows h50000[.]top' 'True host: evil[.]top'
