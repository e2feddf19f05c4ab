# The company's real domains. Their subdomains are trusted too.
sikapay.com.gh
sikapay.com
