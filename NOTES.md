# Notes

## Open questions about the spec
- **Is the input a whole mail file?** The spec says "the HTML", so the command takes the HTML body
  alone. It doesn't unpack an .eml file or look at the sender.
- **Which mail app's view is "visible"?** Apps differ. The command takes a phone with a browser's
  rules, since that's how most wallet customers read mail.
- **Is an honest link to another site worth a warning?** The spec doesn't say. It gets one, since
  missing a scam costs more than reading a line about a real Facebook page.

## Rules that must always hold
1. A host is trusted only when it equals a listed domain or is a true subdomain of one.
2. Text before an address's at sign is never taken for its host.
3. Nothing in the report can be clicked, or can control my terminal.
4. Every link that leaves the company's domains gets a warning, whether or not it can be seen.
5. Hidden text is shown apart from the message, and none of the message's text is lost.
6. An email can't forge the report's own lines or marks.
