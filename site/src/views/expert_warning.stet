// Warns that dates which the expert wrote would give away the shift.

pub view ExpertWarning(dates: List<Text>) {
  live quoted = Set.of(dates).keys().map(date => "“{date}”")

  if @quoted.last() is some(last) {
    others = @quoted[..@quoted.size - 1].join(", ")
    <p class="alert warning expert-dates">
      if others.is_empty() {
        "The expert wrote {last}, which will be shifted again. Sending that date lets the expert work out every real date, so take it out."
      } else {
        "The expert wrote {others} and {last}, which will be shifted again. Sending those dates lets the expert work out every real date, so take them out."
      }
    </p>
  }
}
