// Lemmas for the claims about addresses.
part of address

proof fn removing_a_byte(text: [u8], byte: u8) {
  decreases text.size
  claim text.replace([byte], []) == text.filter(b => b != byte)

  if text.find_bytes([byte]) is some(at) {
    removing_a_byte(text[at + 1..], byte)
    prove text[..at].filter(b => b != byte) == text[..at]
  }
}

proof fn removing_breaks(text: [u8]) {
  claim text.replace("\t", "").replace("\n", "").replace("\r", "")
    == text.filter(b => b is not ('\t' | '\n' | '\r'))

  removing_a_byte(text, '\t')
  removing_a_byte(text.replace("\t", ""), '\n')
  removing_a_byte(text.replace("\t", "").replace("\n", ""), '\r')
  filtering_breaks(text)
}

proof fn filtering_breaks(text: [u8]) {
  claim text.filter(b => b != '\t').filter(b => b != '\n').filter(b => b != '\r')
    == text.filter(b => b is not ('\t' | '\n' | '\r'))
}

proof fn joining_loses_no_mailbox(a: [Host], b: [Host]) {
  claim every list: Text {
    if has_every_mailbox(a, list) or has_every_mailbox(b, list) { has_every_mailbox(a + b, list) }
  }
}
