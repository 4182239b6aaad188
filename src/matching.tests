// Generated pages, checked from the outside for which words count as matches.
import ./helpers { excerpt_of, read_back }

// In each pattern below, a * is a word that a search has to find, and a ~ is one that it mustn't.
table Markup      | pattern: Str {
  plain           | "*"
  link            | `<a href="/~/~?~=~#~" title='~'>*</a>`
  unquoted        | "<a href=https://~.example.org/~ class=~>*</a>"
  early_bracket   | `<a title="a > ~ " href='/a>~ '>*</a>`
  mixed_quotes    | `<a title="it's ~" href='"/> ~'>*</a>`
  over_lines      | "<A\nHREF\n=\n'~'\n~\n>*</A ~>"
  names           | "<~ ~ data-~=~>*</~>"
  picture         | `<img src="~.png" alt=" ~ "/>`
  field           | `<input name=~ value=" ~ ">`
  comment         | "<!-- ~ > ~ <p> ~ -->"
  bogus_comments  | "<!~><?~ ~?></ ~><![CDATA[ ~ ]]>"
  script          | `<script src=~>if (~ < 1) write("</b> ~ ")</script>`
  style           | "<style>a > ~ \{ color: ~ }</style>"
  drawing         | `<svg><a href="~"><text> ~ </text></a></svg>`
  hidden          | `<span hidden> ~ <a href="~"> ~ </a></span>`
  like_an_address | "*/* *-* (*) *,* *:* *? #* @* 1.50/* 10:30/* GOV.UK, *"
}

table Host | pattern: Str {
  short    | "~.org"
  long     | "www.~.gov.uk"
  hyphens  | "~-~.example.org"
  port     | "~.org:8080"
  numeric  | "192.0.2.1"
  local    | "localhost:8080"
  foreign  | "bücher-~.example.рф"
}

table Tail | pattern: Str {
  path     | "/~/~"
  file     | "/a-~.html"
  query    | "?~=~&amp;~=1.5"
  fragment | "#~"
  mixed    | "/~?to=a@b.c/~#~.1"
}

table Scheme | pattern: Str {
  omitted    | ""
  web        | "https://"
  relative   | "//"
  user       | "FTP://~:~@"
}

table Other | pattern: Str {
  host      | "~-a.example.org"
  path      | "/~/~"
  parent    | "../~"
  mail      | "~-a.b+~@~-c.org"
  mail_link | "mailto:~@example.org?subject=~.x"
  no_name   | "MAILTO:?subject=~"
}

type Address = web(Scheme, Host, Tail) | other(Other)

// What's next to an address, with no space between. The % is the address.
table Setting | pattern: Str {
  alone       | "%"
  brackets    | "(%),"
  angles      | "&lt;%&gt;"
  quotes      | "“%”?"
  footnote    | "%.<sup>1</sup>"
  label       | "Web/post:%"
  link        | "<a href='~'>%</a>"
  dash        | "*—%"
  unspaced    | "*请访问：%，*"
  wide        | "*（%）*"
}

// What an author or an editor puts inside a long address, so that it can wrap.
table Joint   | pattern: Str {
  whole       | ""
  break_tag   | "<wbr>"
  bold        | "<b></b>"
  soft_hyphen | "&shy;"
  zero_width  | "&#x200b;"
}

type Phrase = markup(Markup) | address(Address, Setting, Joint)

fn Phrase.pattern(self) -> Text {
  match self {
    :markup(markup) => markup.pattern
    :address(address, setting, joint) => {
      whole: Text = match address {
        :web(scheme, host, tail) => "{scheme.pattern}{host.pattern}{tail.pattern}"
        :other(other) => other.pattern
      }

      var jointed = whole
      for mark in ["/", "."] {
        jointed = jointed.replace(mark, "{joint.pattern}{mark}{joint.pattern}")
      }

      setting.pattern.replace("%", jointed)
    }
  }
}

table Place | pattern: Str {
  paragraph | "<p class=~>%</p>"
  heading   | "<h2 id='~'>%</h2>"
  item      | "<ul ~><li value=~>%</ul>"
  typed     | "<p>(a) %</p>"
  row       | "<table summary=' ~ '><tr><td>x<td headers=~>%</table>"
  term      | "<dl><dt>%<dd>x</dl>"
  summary   | "<details><summary>%</summary></details>"
}

// Gives each * and ~ a word of its own. Returns the text, the words for * and the words for ~. A
// word has a number in it, or letters for that if it `is_spelled`, so that it has forms.
fn filled(pattern: Str, is_spelled: Bool) -> (Text, List<Text>, List<Text>) {
  var source = "", seen = List<Text>(), unseen = List<Text>()
  for c in pattern.chars {
    if c is not '*' | '~' {
      source.push_char(c)
      continue
    }

    var word = "word{seen.size + unseen.size}"
    if is_spelled {
      for digit, letter in "abcdefghij".char_list() { word = word.replace("{digit}", "{letter}") }
      word.add("q")  // Without this, "worded" would be a form of "worde".
    }

    source.add(word)
    if c == '*' { seen.push(word) } else { unseen.push(word) }
  }

  (source, seen, unseen)
}

// An allowance with room for everything.
const roomy = 1_000_000

fn check(body: Str) {
  page = "<!DOCTYPE ~><html ~><title>Title</title><body ~>{body}<a href='~"
  (source, seen, unseen) = filled(page, is_spelled: false)
  expect excerpt_of(source, "absent {unseen.join(" ")}", roomy)
    == `<p class="excerpt title">Title</p>`
  expect read_back(excerpt_of(source, "absent {(seen + unseen).join(" ")}", roomy)).marks == seen
  check_natural(page)
}

// The same goes for a natural search, for each word's plural or for the word as a phrase.
fn check_natural(page: Str) {
  (source, seen, unseen) = filled(page, is_spelled: true)
  for pattern in ["%s", `"%"`] {
    typed = (seen + unseen).map(word => pattern.replace("%", word)).join(" ")
    output = excerpt_of(source, "the absent {typed}", roomy, is_natural: true)
    expect read_back(output).marks == seen
  }
}

type Phrases = List<Phrase> where it.size <= 6
type Places = List<(Place, Phrases)> where it.size <= 6

test "of all the words on a page, just those outside tags and addresses match" (places: Places) {
  check_places(places)
}

// The first match here would be "worde", and the heading would have "worded".
test "a generated page has no word that's a form of another" {
  check_places([
    (:paragraph, [:address(:other(:mail_link), :dash, :soft_hyphen)]),
    (:paragraph, [:markup(:picture), :address(:web(:omitted, :local, :mixed), :alone, :break_tag)]),
    (
      :heading,
      [
        :address(:web(:user, :port, :mixed), :link, :break_tag),
        :markup(:like_an_address),
        :address(:web(:web, :foreign, :fragment), :link, :bold),
        :markup(:names),
      ],
    ),
  ])
}

fn check_places(places: Places) {
  var body = ""
  for (place, phrases) in places {
    body.add(place.pattern.replace("%", phrases.map(phrase => phrase.pattern()).join(" ")))
  }

  check(body)
}

test "no form of address has a match, though the words beside it do" {
  var addresses = Other.all.map(other => Address.other(other))
  for scheme in Scheme.all {
    for host in Host.all {
      for tail in Tail.all { addresses.push(:web(scheme, host, tail)) }
    }
  }

  (setting, joint) = (each(Setting.all), each(Joint.all))
  for address in addresses {
    check("<p>* {Phrase.address(address, setting, joint).pattern()} *")
  }
}

test "a link's address has no match after a line break in it" {
  link = `<a href="https://example.org/apply/visa">example.org/apply/<br>visa</a>`
  expect read_back(excerpt_of("<p>See {link} now", "visa", roomy)).marks.is_empty()
}

test "a word matches beside an address, in text that has no spaces" {
  output = excerpt_of("<p>申请签证请访问https://example.org/a，费用另计。", "签证 费", roomy)
  expect read_back(output).marks == ["签", "证", "费"]
}

test "a link that shows its own address has no match, wherever it wraps" {
  address = each("https://www.one.org/two/three?four=five", "mailto:one.two@three-four.org")
  shown = each(address, address.trim_prefix("https://www.").trim_prefix("mailto:"))
  (at, gap) = (each(1..shown.size), each("<br>", "\n  ", " "))
  link = "<a href='{address}'>{shown[..at]}{gap}<b>{shown[at..]}</b></a>"
  output = excerpt_of("<p>See {link} now", "See one two three four five org now", roomy)
  expect read_back(output).marks == ["See", "now"]
}

test "a link's words stay apart, even if they spell part of its address" {
  expect read_back(excerpt_of("<a href='/a/visafees'>visa fees</a>", "visa", roomy)).marks
    == ["visa"]
}

test "an address in a title has no match, wherever the title is cut" {
  address = each("visa@example.org", "visa-a.example.org", "visa.org/visa", "example.org?visa=1")
  output = excerpt_of("<title>See {address} now</title>", "visa", each(1..32))
  expect read_back(output).marks.is_empty()
}
