#!/bin/sh
# Runs mail files of about 25 MB through the built program. Each has its scam at the very end.
set -eu

echo sikapay.com.gh > ours
from='From: help@sikapay.com.gh'
row='<p style="font-size:14px">Dear customer, your statement is ready at the usual place, with all
of the payments that you made this month. <a href="https://help.sikapay.com.gh/a?b=1">Open it</a>'
scam='<a href="https://evil.com/">Last</a>'

expect_the_scam() {
  code=0
  "$PROGRAM" --domains ours "$1" > out || code=$?
  test "$code" = 1
  test "$(head -n 1 out)" = 'SUSPICIOUS: 1 warning.'
  grep -qF 'True host: evil[.]com' out
  grep -qxF "$2" out
}

{
  printf '%s\nContent-Type: text/html\nContent-Transfer-Encoding: base64\n\n' "$from"
  { yes "$row" | head -n 190000; echo "$scam"; } | base64
} > encoded.eml
expect_the_scam encoded.eml 'MAIL 1, PART 1 (HTML)'
test "$(grep -cF 'True host: help[.]sikapay[.]com[.]gh' out)" = 95000

{
  printf '%s\nContent-Type: multipart/mixed; boundary=b\n\n' "$from"
  yes -- "$(printf -- '--b\nContent-Type: text/html\n\n%s' "$row")" | head -n 550000
  printf -- '--b\nContent-Type: text/html\n\n%s\n--b--\n' "$scam"
} > parts.eml
expect_the_scam parts.eml 'MAIL 1, PART 110001 (HTML)'

{
  seq 200000 | sed "s|.*|$from\nContent-Type: multipart/mixed; boundary=&\n\n--&\nContent-Type: message/rfc822\n|"
  printf '%s\nContent-Type: text/html\n\n%s\n' "$from" "$scam"
  seq 200000 -1 1 | sed 's|.*|--&--|'
} > deep.eml
expect_the_scam deep.eml 'MAIL 200001 (attached to mail 200000)'
