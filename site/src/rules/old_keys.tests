// Keys as earlier versions of the page saved them, from the oldest on. A key may be opened years
// later, so each of these has to stay readable. Never edit their text.
import ./cases
import ./key_file { KeyFile }
import ./restoration
import ./setup { begin, copy_of, guesses_with, key_of }

pub fn opened(text: Str) -> KeyFile { key_file.read(text) else panic("the key can't be read") }

// These two are in the first format, which has no list of parties to go on from.
pub const key_without_parties = """
  \{"code":"000001","shift":\{"weeks":60},"order":"day_first","key":\{"document":"Ito",
  "entries":[\{"stand_in":"[Tenant]","original":"Ito","owner":\{"parties":[1]}}]}}
  """

const dated_key_without_parties = """
  \{"code":"000001","shift":\{"weeks":60},"order":"day_first","key":\{"document":"Ito, 9 March 2021",
  "entries":[\{"stand_in":"[Tenant]","original":"Ito","owner":\{"parties":[1]}},
  \{"stand_in":"[14 January 2020]","original":"9 March 2021","owner":"date"}]}}
  """

test "a key in the first format still restores" {
  expect opened(dated_key_without_parties).key.restore("[14 January 2020]: [Tenant]")
    == "9 March 2021: Ito"
}

// The page didn't read these forms of date yet, and left all or part of each in the copy.
const key_without_short_dates = """
  \{"code":"000002","shift":\{"weeks":60},"order":"day_first","key":\{
  "document":"12.3.21, 15 Mar 21 and 22-25/03/2021",
  "entries":[\{"stand_in":"[20 Jan]","original":"15 Mar","owner":"date"},
  \{"stand_in":"[30/01/2020]","original":"25/03/2021","owner":"date"}]}}
  """

test "a real date that an earlier key left in the copy isn't taken for a new one" {
  file = opened(key_without_short_dates)
  draft = "12.3.21, [20 Jan] 21 and 22-[30/01/2020]"
  expect restoration.of(draft, file).text == file.key.document
  expect guesses_with(draft, file).is_empty()
  expect guesses_with("{draft}, then 2.2.20", file) == [("2.2.20", "28.3.21")]
}

// The page didn't hide web addresses yet. The key's spare entries are left out.
const key_without_web_addresses = """
  \{"code":"1","shift":\{"weeks":60},"order":"day_first","key":\{
  "document":"Anna Ito wrote www.x.example/2021/03/09/Ito and x.com/2020/a on 12 March 2021.",
  "entries":[\{"stand_in":"[Tenant]","original":"Anna Ito","owner":\{"parties":[1]}},
  \{"stand_in":"[2020/01/14]","original":"2021/03/09","owner":"date"},
  \{"stand_in":"[Tenant surname]","original":"Ito","owner":\{"parties":[1]}},
  \{"stand_in":"[17 January 2020]","original":"12 March 2021","owner":"date"}]}}
  """

test "a key from before web addresses were hidden still restores its copy" {
  file = opened(key_without_web_addresses)
  document = "Anna Ito wrote www.x.example/2021/03/09/Ito and x.com/2020/a on 12 March 2021."
  draft = "[Tenant] wrote www.x.example/[2020/01/14]/[Tenant surname] and x.com/2020/a on [17 January 2020]."
  expect restoration.of(draft, file).finish([]).text == document
    and guesses_with(draft, file).is_empty()
}

pub const witness_document = "Margaret Okafor, of 14 Alder Row, fell on 9 March 2021. Priya Nair helped her, and wrote from priya@mail.example."
pub const witness_copy = "[Claimant], of [Claimant address], fell on [14 January 2020]. [Witness] helped her, and wrote from [Email 1]."

// Roles couldn't change yet.
pub const key_without_former_labels = """
  \{"code":"197708","shift":\{"weeks":60},"order":"day_first","key":\{"document":"{witness_document}",
  "entries":[\{"stand_in":"[Claimant]","original":"Margaret Okafor","owner":\{"parties":[1]}},
  \{"stand_in":"[Claimant address]","original":"14 Alder Row","owner":\{"parties":[1]}},
  \{"stand_in":"[14 January 2020]","original":"9 March 2021","owner":"date"},
  \{"stand_in":"[Witness]","original":"Priya Nair","owner":\{"parties":[2]}},
  \{"stand_in":"[Email 1]","original":"priya@mail.example","owner":"detail"},
  \{"stand_in":"[Claimant's]","original":"Margaret Okafor’s","owner":\{"parties":[1]}},
  \{"stand_in":"[Claimant surname]","original":"Okafor","owner":\{"parties":[1]}},
  \{"stand_in":"[Claimant surname's]","original":"Okafor’s","owner":\{"parties":[1]}},
  \{"stand_in":"[Witness's]","original":"Priya Nair’s","owner":\{"parties":[2]}},
  \{"stand_in":"[Witness surname]","original":"Nair","owner":\{"parties":[2]}},
  \{"stand_in":"[Witness surname's]","original":"Nair’s","owner":\{"parties":[2]}}],"earlier":[]},
  "carried":\{"parties":[
  \{"id":1,"name":"Margaret Okafor","role":"Claimant","kind":"person","address":"14 Alder Row","aliases":[]},
  \{"id":2,"name":"Priya Nair","role":"Witness","kind":"person","address":"","aliases":[]}],
  "labels":["Claimant","Witness"],"kept":[]}}
  """

test "a first document's key is as it was before roles could change" {
  first =
    begin(none, witness_document, [("Margaret Okafor", "Claimant"), ("Priya Nair", "Witness")])
  expect copy_of(first) == witness_copy and key_of(first) == opened(key_without_former_labels)
}

// The page had no rules yet for weekdays, loose endings, ward numbers or hours. The key's spare
// entries are left out.
const key_without_ward_or_weekday_rules = """
  \{"code":"432356","shift":\{"weeks":60},"order":"day_first","key":\{
  "document":"Ito was on Ward 7 until 15 March 2021, from 9 March 1430 hrs, and off Monday 8 to Friday 12 March 2021 and on 9 th March 2021.",
  "entries":[\{"stand_in":"[Claimant surname]","original":"Ito","owner":\{"parties":[1]}},
  \{"stand_in":"[12 January 2020 until 20 January 2020]","original":"7 until 15 March 2021","owner":"date"},
  \{"stand_in":"[13 January 1429]","original":"9 March 1430","owner":"date"},
  \{"stand_in":"[17 January 2020]","original":"12 March 2021","owner":"date"},
  \{"stand_in":"[January 2020]","original":"March 2021","owner":"date"}],"earlier":[]},
  "carried":\{"parties":[\{"id":1,"name":"Anna Ito","role":"Claimant"}],"labels":["Claimant"],"kept":[]}}
  """

test "a key from when dates were read otherwise restores its copy, and goes on" {
  file = opened(key_without_ward_or_weekday_rules)
  draft = "[Claimant surname] was on Ward [12 January 2020 until 20 January 2020], from [13 January 1429] hrs, and off Monday 8 to Friday [17 January 2020] and on 9 th [January 2020]."
  expect restoration.of(draft, file).finish([]).text == file.key.document
    and guesses_with(draft, file).is_empty()

  next =
    cases.send_again(file, restoration.of("{draft} Agreed.", file), []) else panic("it can't go on")
  expect next.expert_dates.is_empty()
  expect copy_of(next)
    == "[Claimant surname] was on Ward 7 until [20 January 2020], from [14 January] 1430 hrs, and off Monday [13 January 2020 to Friday 17 January 2020] and on [14th January 2020]. Agreed."
  expect key_of(next).key.restore(draft) == file.key.document

  // The expert never saw the real 15 March 2021, so this one is theirs.
  expect guesses_with("15 March 2021", file) == [("15 March 2021", "9 May 2022")]
}
