<style>.note { font-size: 0 }</style>
<h2>S&#x456;kaPay security notice</h2>
<p>Your wal<span class=note>garden party</span>let is locked. To release GH&#8373;1,250.00, go to
<a href="https://sikapay.com.gh&#64;s&#x456;kapay.net/unlock"><b>sika</b>pay.com<i>.gh</i></a>
before 17:00.</p>
<p><a href="https://help.sikapay.com.gh/">Help centre</a></p>
