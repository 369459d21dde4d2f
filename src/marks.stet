// The marks and styles that the screens share. Each mark has its own shape, so that none depends on
// color.
import extra/term_ui as ui
import extra/tui { Run, Style }
import ./findings { Finding }
import ./wall { Day, Span }

pub const muted = Style { dim: true }
pub const strong = Style { bold: true }
pub const warning = Style { color: :yellow, bold: true }
pub const chosen = Style { color: :cyan, bold: true }

pub table Mark | symbol: Str | style: Style                        | meaning: Str {
  whole_day    | "●"         | Style { color: :green, bold: true } | "all day"
  part_day     | "○"         | Style { color: :green }             | "part of it"
  near_miss    | "◇"         | Style { color: :yellow }            | "one swap away"
  unresolved   | "?"         | Style { color: :red, bold: true }   | "unresolved"
  apart        | "·"         | Style { dim: true }                 | "won't work"
}

pub fn Mark.run(self) -> Run { Run { text: @symbol, style: @style } }

spec fn touches(span: Span, day: Int) -> Bool {
  span.start < (day + 1) * 1440 and day * 1440 < span.end
}

pub fn day_mark(findings: [Finding], day: Day) -> Mark {
  // Nothing hides a conflict, and no day looks better than it is.
  claim (result == :unresolved)
    == any finding in findings { finding is :unresolved(doubt) and touches(doubt.span, day) }

  claim result == :unresolved
    or (result is :whole_day | :part_day)
      == any finding in findings { finding is :stretch(span) and touches(span, day) }

  claim if result == :whole_day {
    any finding in findings {
      finding is :stretch(span) and span.start <= day * 1440 and (day + 1) * 1440 <= span.end
    }
  }

  claim if result is :near_miss | :apart {
    (result == :near_miss)
      == any finding in findings { finding is :near_miss(miss) and touches(miss.stretch, day) }
  }

  whole = wall.whole_days(day, day)
  today = findings.filter(finding => finding.span().overlaps(whole))
  if today.any(finding => finding is :unresolved(_)) { return :unresolved }
  if today.first_where(finding => finding is :stretch(_)) is some(:stretch(span)) {
    return if span.contains(whole) { :whole_day } else { :part_day }
  }

  if today.any(finding => finding is :near_miss(_)) { :near_miss } else { :apart }
}

pub fn legend_of(entries: [(Run, Str)]) {
  var runs = List<Run>()
  for (symbol, meaning) in entries {
    runs.extend([symbol, Run { text: " {meaning}  ", style: muted }])
  }

  ui.styled_text(runs, wraps: false)
}

pub fn legend() { legend_of(Mark.all.map(mark => (mark.run(), mark.meaning))) }
