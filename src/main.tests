// These tests run the real main on a simulated machine.
import server/scenarios { CommandResult, run_command }

const guidance = """
  <title>Visitor permits</title>
  <h2>Eligibility</h2>
  <p>You cannot apply if:</p>
  <ul><li>you are under 18</li><li>you have a <a href="/travel">visa</a></li></ul>
  <p>Apply online.</p>
  """

fn with_tool(scene: fn()) {
  scenarios.run(main, autostart: false, files: [("page.html", guidance)], scene)
}

const title = "<p class=\"excerpt title\">Visitor permits</p>\n"

test "a list item comes with its heading and its introduction" with scenarios {
  stdout = """
    <p class="excerpt"><b>Eligibility</b><br>
    You cannot apply if: …<br>
    • you have a <mark>visa</mark> …</p>

    """
  with_tool(() => {
    expect run_command("page.html visa") == CommandResult { stdout }
    expect run_command("- visa --length 54", input: guidance) == CommandResult { stdout }
  })
}

test "the title is used if nothing fits or nothing matches" with scenarios {
  with_tool(() => {
    expect run_command("page.html visa -n 53") == CommandResult { stdout: title }
    expect run_command("page.html travel href li") == CommandResult { stdout: title }
    expect run_command("- visa", input: "<p>Fees").stdout == "<p class=\"excerpt title\">…</p>\n"
    expect run_command("- visa", input: "").stdout == "<p class=\"excerpt title\"></p>\n"
  })
}

test "a definition comes with its term, its box's label and the main heading" with scenarios {
  page = """
    <h1>Permits</h1><nav>Visa</nav><main><details><summary>Fees &amp; refunds</summary><dl>
    <dt>Adults</dt><dd>A card is £5.</dd><dt>Under 18</dt><dd>A visa is £50<sup>1</sup></dd>
    </dl></details></main><footer>Visa</footer>
    """
  stdout = """
    <p class="excerpt"><b>Permits</b><br>
    <b>Fees &amp; refunds</b> …<br>
    Under 18<br>
    A <mark>visa</mark> is £50¹</p>

    """
  with_tool(() => {
    expect run_command("- visa", input: page) == CommandResult { stdout }
  })
}

test "a shortened title is highlighted, if only addresses have the word" with scenarios {
  page = """
    <title>Apply for a visitor visa online</title><p>See <a href="/visa">this</a>.</p>
    <p>Try a.example.org/visa</p>
    """
  stdout = "<p class=\"excerpt title\">Apply for a visitor <mark>visa</mark> …</p>\n"
  with_tool(() => {
    expect run_command("- visa --length 26", input: page) == CommandResult { stdout }
  })
}

test "--natural leaves out filler, and still refuses a search with no words" with scenarios {
  with_tool(() => {
    stdout = "<p class=\"excerpt\"><b>Eligibility</b> …<br>\nApply <mark>online</mark>.</p>\n"
    expect run_command("--natural page.html are you online") == CommandResult { stdout }
    expect run_command("page.html are you online").stdout.contains("<mark>are</mark>")
    expect run_command("--natural page.html ...")
      == CommandResult { exit_code: 2, stderr: "excerpt: the search has no words in it\n" }
    expect run_command("--help").stdout.contains("--natural")
  })
}

test "a phrase can run across arguments" with scenarios {
  page = """
    <title>Permits</title><p>Pay by credit card. The rule is universal. Credit is extra.</p>
    <p>You cannot apply if:</p><ul><li>you are under 18</li>
    <li>you get <a href="/universal-credit">Universal</a> Credit payments</li></ul>
    """
  stdout = """
    <p class="excerpt">… You cannot apply if: …<br>
    • you get <mark>Universal Credit payments</mark></p>

    """
  with_tool(() => {
    expect run_command(`--natural - '"universal' 'credit"' '“credit payments”'`, input: page)
      == CommandResult { stdout }
  })
}

test "a page is read in the encoding that it declares" with scenarios {
  with_tool(() => {
    scenarios.write_file("old.html", concat(["<meta charset=windows-1252>Fee: ", [0xa3], "5"]))
    expect run_command("old.html fee").stdout == "<p class=\"excerpt\"><mark>Fee</mark>: £5</p>\n"

    scenarios.write_file("bad.html", concat(["Fee: ", [0xa3], "5"]))
    refused = run_command("bad.html fee")
    expect refused.exit_code == 1 and refused.stdout.is_empty()
  })
}

test "mistakes are reported" with scenarios {
  with_tool(() => {
    stderr = "excerpt: can't read the page: \"x\": no such file or folder\n"
    expect run_command("x visa") == CommandResult { exit_code: 1, stderr }
    for search in ["...", "'?!'"] {
      expect run_command("page.html {search}")
        == CommandResult { exit_code: 2, stderr: "excerpt: the search has no words in it\n" }
    }

    for arguments in ["page.html", "page.html visa -n 0", "page.html visa -n many"] {
      expect run_command(arguments).exit_code == 2
    }
  })
}
