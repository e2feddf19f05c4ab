#!/bin/sh
# Runs mail files of about 25 MB through the built program. Each has its scam at the very end.
set -eu

echo sikapay.com.gh > ours
from='From: help@sikapay.com.gh'
row='<p style="font-size:14px">Dear customer, your statement is ready at the usual place, with all
of the payments that you made this month. <a href="https://help.sikapay.com.gh/a?b=1">Open it</a>'
scam='<a href="https://evil.com/">Last</a>'

expect_the_scam() {
  code=0
  "$PROGRAM" --domains ours "$1" > out || code=$?
  test "$code" = 1
  test "$(head -n 1 out)" = 'SUSPICIOUS: 1 warning.'
  grep -qF 'True host: evil[.]com' out
  grep -qxF "$2" out
}

{
  printf '%s\nContent-Type: text/html\nContent-Transfer-Encoding: base64\n\n' "$from"
  { yes "$row" | head -n 190000; echo "$scam"; } | base64
} > encoded.eml
expect_the_scam encoded.eml 'MAIL 1, PART 1 (HTML)'
test "$(grep -cF 'True host: help[.]sikapay[.]com[.]gh' out)" = 95000

{
  printf '%s\nContent-Type: multipart/mixed; boundary=b\n\n' "$from"
  yes -- "$(printf -- '--b\nContent-Type: text/html\n\n%s' "$row")" | head -n 550000
  printf -- '--b\nContent-Type: text/html\n\n%s\n--b--\n' "$scam"
} > parts.eml
expect_the_scam parts.eml 'MAIL 1, PART 110001 (HTML)'

{
  seq 200000 | sed "s|.*|$from\nContent-Type: multipart/mixed; boundary=&\n\n--&\nContent-Type: message/rfc822\n|"
  printf '%s\nContent-Type: text/html\n\n%s\n' "$from" "$scam"
  seq 200000 -1 1 | sed 's|.*|--&--|'
} > deep.eml
expect_the_scam deep.eml 'MAIL 200001 (attached to mail 200000)'

alternative='Content-Type: multipart/alternative; boundary=b'
plain_row='Dear customer, your statement is ready at the usual place, with all
of the payments that you made this month. Open it <https://help.sikapay.com.gh/a?b=1>'

{
  printf '%s\n%s\n\n--b\n\n' "$from" "$alternative"
  yes "$plain_row" | head -n 140000
  printf 'Last <https://evil.com/>\n--b\nContent-Type: text/html\n\n'
  yes "$row" | head -n 140000
  printf '%s\n--b--\n' "$scam"
} > twice.eml
expect_the_scam twice.eml 'MAIL 1, PART 1 (plain text, same words as part 2)'
test "$(grep -cF 'True host: help[.]sikapay[.]com[.]gh' out)" = 70000

# None of these brackets is closed, and looking for the end of each would take hours.
unclosed() { yes '<tel:1[image:' | head -n 400000 | tr -d '\n'; }
{
  printf '%s\n%s\n\n--b\n\n%s Last\n' "$from" "$alternative" "$(unclosed)"
  printf -- '--b\nContent-Type: text/html\n\n%s %s\n--b--\n' "$(unclosed | sed 's/</\&lt;/g')" "$scam"
} > unclosed.eml
expect_the_scam unclosed.eml 'MAIL 1, PART 1 (plain text, same words as part 2)'
