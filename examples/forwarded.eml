From: Kofi <kofi@example.com>
Subject: Fwd: Your refund
Content-Type: multipart/mixed; boundary=outer

--outer
Content-Type: text/plain

Is this really from you?
--outer
Content-Type: message/rfc822

From: SikaPay <refunds@sikapay-help.example>
Subject: Your refund
Content-Type: multipart/alternative; boundary=inner

--inner
Content-Type: text/plain

Claim your refund <https://sikapay-help.example/pin>
--inner
Content-Type: text/html

<p><a href="https://sikapay-help.example/pin">Claim your refund</a></p>
--inner--

--outer--
