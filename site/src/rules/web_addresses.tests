// Takes web addresses through the whole pipeline, among the names and dates of a case.
import time { Date }
import ./helpers { Day, Form, outside_brackets, read_date, stand_ins_in, written }
import ./parties { Party }
import ./setup { reviewed, sent }

const cast: List<Party> = [
  Party { id: 0, name: "Margaret Okafor", role: "Claimant" },
  Party { id: 0, name: "Northgate Logistics Ltd", role: "Defendant", kind: :organization },
  Party { id: 0, name: "Daniel Okafor", role: "Witness" },
  Party { id: 0, name: "Acme.com Ltd", role: "Seller", kind: :organization },
]

test "a web address is hidden, with the names and dates in it, and keeps its number" {
  expect sent("www.linkedin.com/in/margaretokafor", parties: cast) == "[Web address 1]"
  document = "See www.northgatelogistics.co.uk/about, https://news.example/2021/03/09/okafor-hurt and northgatelogistics.com. On 9 March 2021 it changed (see www.northgatelogistics.co.uk/about)."
  expect sent(document, parties: cast)
    == "See [Web address 1], [Web address 2] and [Web address 3]. On [14 January 2020] it changed (see [Web address 1])."
}

table Site  | front: Str     | back: Str {
  secure    | "https://"     | ".example"
  plain     | "http://"      | ""
  with_user | "https://ana@" | ".example:8080"
  www       | "www."         | ".example"
  com       | ""             | ".com"
  org       | "my-"          | ".org"
  net       | "24"           | ".net"
  gov       | "a.b_"         | ".gov"
  edu       | ""             | "2.edu"
  uk        | ""             | ".co.uk"
}

// Outside an address, most of these would be hidden, shifted, listed or asked about.
table Inside   | words: Str {
  plain        | "news"
  shared       | "Okafor"
  whole_name   | "daniel-okafor"
  titled       | "mrs.okafor"
  run_together | "margaretokafor"
  dotted_party | "Acme.com"
  unclear_date | "03-04-2021"
  named_date   | "9-March-2021"
  no_year      | "9March"
  phone        | "07700900123"
  accented     | "Zoë"
}

table Mark | text: Str {
  slash    | "/"
  query    | "/?q="
  fragment | "/#"
  handle   | "/@"
  mailbox  | "/ana@"
  comma    | "/a,"
}

table Setting | before: Str | after: Str {
  alone       | ""          | ""
  sentence    | "see "      | ". then"
  round       | "it ("      | "), and"
  quoted      | "at “"      | "”?\n"
  angled      | "<"         | ">;\tso"
  labeled     | "site:"     | "…\u{a0}so"
}

data Address { site: Site, host: Inside, path: List<(Mark, Inside)>, has_slash: Bool }

fn Address.text(self) -> Text {
  path = @path.map(((mark, inside)) => "{mark.text}{inside.words}").join("")
  "{@site.front}{@host.words}{@site.back}{path}{if @has_slash { "/" } else { "" }}"
}

test "nothing of any web address is left, asked about or listed, and nothing else goes with it" (
  address: Address,
  setting: Setting,
  is_shouted: Bool,
) {
  text = if is_shouted { address.text().upper_ascii() } else { address.text() }
  document = "{setting.before}{text}{setting.after}"
  expect (document, sent(document, parties: cast))
    == (document, some("{setting.before}[Web address 1]{setting.after}"))
  expect reviewed(document, parties: cast).leftovers.is_empty()
}

const sites: List<Text> = ["a-b.com", "a.b.com", "a-b.com/c", "a-b.org", "www.a-b.com?c"]

test "two web addresses have one number just if they're the same" (picks: List<(u8, Bool, Bool)>) {
  chosen = picks.map(((pick, _, _)) => sites[Int(pick) % sites.size])
  var document = "", seen = List<Text>()
  for i, (_, is_shouted, has_slash) in picks {
    seen.push_unique(chosen[i])
    document += if is_shouted { chosen[i].upper_ascii() } else { chosen[i] }
    document += if has_slash { "/ " } else { ", " }
  }

  expect stand_ins_in(sent(document, parties: cast) else panic("a question is open"))
    == chosen.map(site => "Web address {(seen.find(site) else panic("it wasn't seen")) + 1}")
}

test "a date that runs out of a web address is shifted, and the rest of the address is hidden" (
  day: Day,
  form: Form,
) {
  date = written(Date.from_day_number(day), form, :day_first)
  if not date.has(' ') { return }
  for (document, at) in [("okafor.com/a/{date}", 1), ("{date}.okafor.com/a", 0)] {
    copy_text = sent(document, parties: cast) else panic("a question is open")
    labels = stand_ins_in(copy_text)
    expect (labels.size, labels[1 - at]) == (2, "Web address 1")
    expect read_date(labels[at], :day_first) == day - 420
    expect outside_brackets(copy_text) is "" | "."
  }
}

test "a web address keeps its own last word, and takes none from what's beside it" {
  for (document, expected) in [
    ("x.com/p/3 and 9 March 2021", "[Web address 1] and [14 January 2020]"),
    ("x.com/p/3 to 9 March", "[Web address 1] to [14 January]"),
    ("x.com,9 March 2021", "[Web address 1],[14 January 2020]"),
    ("x.com/Northgate Logistics Ltd", "[Web address 1] Logistics Ltd"),
    ("07700 900123 24hrs.com", "[Phone 1] [Web address 1]"),
  ] {
    expect sent(document, parties: cast) == expected
  }

  // What's left of a name may be anyone's, so it's asked about.
  expect sent("x.com/Daniel Okafor was fined.", parties: cast) is none
  expect reviewed("Margaret Okafor.com", parties: cast).items
      .map(item => (item.text, item.is_open()))
    == [("Margaret", true), ("Okafor.com", false)]
}

test "a date in a web address doesn't settle the order of the others" {
  expect sent("x.com/25/03/2021 and 03/04/2021", parties: cast) is none
  expect sent("x.com/03/25/2021, 25/03/2021", parties: cast) == "[Web address 1], [30/01/2020]"
}

test "an email address and a party with a dotted name keep their own stand-ins" {
  expect sent("www.ana@x.com, ana.net@x.co.uk, bo@x.com,x.com", parties: cast)
    == "[Email 1], [Email 2], [Email 3],[Web address 1]"
  expect sent(
    "Acme.com Ltd, or Acme.com, and Acme.com's sites www.acme.com and acme.com/a.",
    parties: cast,
  )
    == "[Seller], or [Seller short name], and [Seller short name's] sites [Web address 1] and [Web address 2]."
}

test "other words with full stops in them aren't web addresses" {
  document = each(
    "rota.pdf",
    "the.community",
    "x.com.au",
    "it ends. com",
    "the www. then",
    "http:// so",
    "a .com",
  )
  expect sent(document, parties: cast) == document
}
