fn ours() -> Domains { Domains.parse("sikapay.com.gh\nskp.cash") }

fn trick_in(name: Str) -> Trick? {
  imitation(Host.parse(name) else panic("not a host"), ours())?.trick
}

test "each way of imitating a domain" {
  expect trick_in(each("sikapay.com.gh.evil.net", "www.sikapay.com.gh-login.net"))
    == :real_domain_in_front
  expect trick_in(each("sikapay.com", "my-sika-pay.net", "notsikapay.com.gh", "skp-help.net"))
    == :borrowed_name
  expect trick_in(
    each(
      "s\u{456}k\u{430}pay.com.gh",
      "s1kapay.net",
      "5lkapay.net",
      "síkapáy.net",
      "sk\u{440}.cash",
    )
  ) == :similar_letters
  expect trick_in(
    each(
      "sikpay.net",
      "sikkapay.net",
      "sikapey.net",
      "skiapay.net",
      "sikapa.net",
      "get-sikapai.net",
    )
  ) == :misspelling
}

test "real and unrelated hosts imitate nothing" {
  expect trick_in(
    each("app.sikapay.com.gh", "gov.gh", "skype.com", "deskphone.com", "ski.com", "10.0.0.1")
  ) is none
}

test "a name needs five letters to be found inside a word, or misspelled" {
  host = Host.parse(each("mysikapp.net", "sikab.net")) else panic("not a host")
  expect imitation(host, Domains.parse("sikap.com")) is not none
  expect imitation(host, Domains.parse("sika.com")) is none
}

test "letters that run together or are styled" {
  expect skeleton(each("rnorno", "M0M0", "𝐦𝐨𝐦𝐨", "\u{41c}\u{39f}mo")) == skeleton("momo")
}

test "no character stands for two letters" {
  expect stands_for.size == doubles.sum(row => row.char_count())
}

test "counterfeit names in text" {
  text = "SikaPay, SIKAPAY's S\u{456}kaPay (S1kaPay) S\u{456}kaPay. Ɛyɛ, wo sika aba."
  expect counterfeit_words(text, ours()) == ["S\u{456}kaPay", "S1kaPay"]
  expect names_company("Open Sika Pay!", ours()) and not names_company("Open your wallet", ours())
}

test "a name is counterfeit just when a letter is swapped, wherever it's split" {
  domains = Domains.parse(each("sikapay.com", "sika-pay.com"))
  (letter, double) = each(("i", "\u{456}"), ("S", "5"), ("y", "\u{443}"))
  gap = each(" ", "-", ". ")
  pieces = each("Sika|Pay", "S|ikaPay", "SikaPa|y", "Si|ka|Pay")
  real = pieces.replace("|", gap)
  expect counterfeit_words("Dear {real} user", domains) == []
  expect counterfeit_words("Dear {real.replace(letter, double)} user", domains)
    == [pieces.replace("|", " ").replace(letter, double)]
}
