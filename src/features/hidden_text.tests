// How hidden text and stacked boxes come out in the report.
import server/scenarios
import ../helpers { outside, reasons_for, report_on }
import ../main { expect_suspicious }

test "hidden text is a warning, but a comment or a title isn't" {
  expect reasons_for("<p hidden>a</p>b<p hidden>c</p>") == [:hidden_text(2)]
  expect reasons_for("<title>Receipt</title><!-- header -->Hello") == []
  expect reasons_for("<a hidden href=//evil.com>a</a>")
    == [outside("evil.com"), :hidden_in_label, :hidden_text(1)]
}

test "hidden text has its own section" {
  expect report_on("Pay\n<b style=color:white>see evil.com</b>").ends_with("""
      | Pay

    WARNINGS
      [1] Hidden: the message conceals 1 passage of text, shown below.

    HIDDEN TEXT
      Colored like its background, on line 2:
      | see evil[.]com

    """)
}

test "boxes that are stacked get their own lines" with scenarios {
  markup = """
    <div style="display:inline-block;width:100%">Go to evil.top</div><div style="display:inline-block;width:100%">Thanks</div>
    <div style="display:flex;flex-direction:column"><span>Write to help@sikapay.com</span><span>Goodbye</span></div>
    <fieldset><legend>Your</legend>wallet</fieldset>
    <p>Or <span style="display:inline-block">evil</span><span style="display:inline-block">.com</span><o:p></o:p></p>
    """
  expect_suspicious(markup, """
    SUSPICIOUS: 2 warnings.

    MESSAGE (links are in «marks», followed by their warning's number)
      | Go to «evil[.]top»[1]
      | Thanks
      | Write to «help[@]sikapay[.]com»[ok]
      | Goodbye
      | Your
      | wallet
      |
      | Or «evil[.]com»[2]

    WARNINGS
      [1] Address in the text
          Label:     evil[.]top
          True host: evil[.]top
          Address:   http[:]//evil[.]top/
          - Outside: evil[.]top is not one of the company's domains.

      [2] Address in the text
          Label:     evil[.]com
          True host: evil[.]com
          Address:   http[:]//evil[.]com/
          - Outside: evil[.]com is not one of the company's domains.

    LINKS WITH NO WARNING
      [ok] Address in the text
           Label:     help[@]sikapay[.]com
           Address:   help[@]sikapay[.]com

    """)
}

test "styles from a sheet, an attribute and a tag stack and hide text together" with scenarios {
  markup = """
    <style>@media (max-width:480px)\{.c\{width:100%!important}} .n\{color:#fff}</style>
    <div class=c style="display:inline-block;width:50%">One</div><div class=c style="display:inline-block;width:50%">Two</div>
    <div style="display:flex;flex-flow:column"><i style="display:contents">Th<wbr>ree<b>Four</b></i></div>
    <table><tr><td width="100%">Five<td bgcolor=navy class=n>Six<td class=n>Seven</table>
    <p style="position:absolute;left:-600px">Eight</p>
    """
  expect_suspicious(markup, """
    SUSPICIOUS: 1 warning.

    MESSAGE (links are in «marks», followed by their warning's number)
      | One
      | Two
      | Three
      | Four
      | Five Six

    WARNINGS
      [1] Hidden: the message conceals 2 passages of text, shown below.

    HIDDEN TEXT
      Colored like its background, on line 4:
      | Seven
      Moved off the screen, on line 5:
      | Eight

    """)
}
