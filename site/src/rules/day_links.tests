// The rules that take these words for a link between two days.
fn rules_taking(between: Str) -> Text {
  prose = Prose("8{between}12")
  last = prose.words.size - 1
  var rules = List<Text>()
  if read(prose, 1) is some(link) and link.end() == last {
    if link.joins_named_days(true) { rules.push("named") }
    if link.joins_figures() { rules.push("figures") }
    if link.makes_period() { rules.push("period") }
  }

  if end_of_loose(prose, 1) == last { rules.push("loose") }
  rules.join(", ")
}

test rules_taking {
  "-"            => "named, figures, period, loose"
  "–Fri "        => "named, figures, period, loose"
  " - "          => "named, period, loose"
  "—"            => "named, period, loose"
  " to Friday "  => "named, period, loose"
  " and the "    => "named, period, loose"
  ", "           => "named, loose"
  "/"            => "named, loose"
  " & "          => "named, loose"
  " to: "        => "period, loose"
  "; "           => "loose"
  " through to " => "loose"
  " "            => ""
}
