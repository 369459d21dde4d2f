// The marks and styles that the screens share. Each mark has its own shape, so that none depends on
// color.
import extra/term_ui as ui
import extra/tui { Run, Style }
import ./findings { Finding }
import ./wall { Day }

pub const muted = Style { dim: true }
pub const strong = Style { bold: true }
pub const chosen = Style { color: :cyan, bold: true }

pub table Mark | symbol: Str | style: Style                        | meaning: Str {
  whole_day    | "●"         | Style { color: :green, bold: true } | "all day"
  part_day     | "○"         | Style { color: :green }             | "part of it"
  near_miss    | "◇"         | Style { color: :yellow }            | "one swap away"
  unresolved   | "?"         | Style { color: :red, bold: true }   | "unresolved"
  apart        | "·"         | Style { dim: true }                 | "won't work"
}

pub fn Mark.run(self) -> Run { Run { text: @symbol, style: @style } }

pub fn day_mark(findings: [Finding], day: Day) -> Mark {
  whole = wall.whole_days(day, day)
  today = findings.filter(finding => finding.span().overlaps(whole))
  if today.any(finding => finding is :unresolved(_)) { return :unresolved }
  if today.first_where(finding => finding is :stretch(_)) is some(:stretch(span)) {
    return if span.start <= whole.start and whole.end <= span.end { :whole_day } else { :part_day }
  }

  if today.any(finding => finding is :near_miss(_)) { :near_miss } else { :apart }
}

pub fn legend_of(entries: [(Run, Str)]) {
  var runs = List<Run>()
  for (symbol, meaning) in entries {
    runs.extend([symbol, Run { text: " {meaning}  ", style: muted }])
  }

  ui.styled_text(runs, wraps: false)
}

pub fn legend() { legend_of(Mark.all.map(mark => (mark.run(), mark.meaning))) }
