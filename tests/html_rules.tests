import equimark { Profile, equivalent, html_rules, parse_html }

fn same_html(left: Str, right: Str) -> Bool {
  equivalent(parse_html(left), parse_html(right), Profile.new(html_rules()))
}

test "an indented page matches its minified form" {
  indented = """
    <form method="get" class="">
      <p>
        <em><strong>Find</strong> <strong>it</strong></em> <br>
        <input type="text" class="wide dark">
        <button type="submit"> Go </button>
      </p>
    </form>
    """

  expect same_html(
    indented,
    "<form><p><strong><em>Find it</em></strong><br>"
      + "<input class='dark wide'> <button>Go</button></p></form>",
  )
}

test "what a browser would show differently doesn't match" {
  expect not same_html("a <script></script> b", "a<script></script>b")
  expect not same_html("<textarea> a</textarea>", "<textarea>a</textarea>")
  expect not same_html("<sup><sup>2</sup></sup>", "<sup>2</sup>")
}
