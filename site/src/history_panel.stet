// What has happened to a funeral, newest first.
import locale
import widgets/relative_time { RelativeTime }
import ../../src/funerals { HistoryLine }
import ./wording { offer_text, terms_text }

const lines_at_first = 6

pub view HistoryPanel(lines: List<HistoryLine>) {
  var is_unfolded = false

  if lines.is_empty() { return }
  <section class="stack screen-only">
    <h2>"History"</h2>
    <ul class="list history">
      for i, line in lines if @is_unfolded or i < lines_at_first key i {
        <li>
          <div>
            <span>{sentence(line)}</span><small><RelativeTime at={line.at} is_past={true}/></small>
          </div>
        </li>
      }
    </ul>
    if lines.size > lines_at_first and not @is_unfolded {
      <p><button class="link" on.click={@is_unfolded = true}>"Show earlier history"</button></p>
    }
  </section>
}

fn sentence(line: HistoryLine) -> Text {
  match line.event {
    :sent => "{line.who} sent the requests."
    :revised(titles) if titles.is_empty() => "{line.who} changed the plan. Nobody had to be asked."
    :revised(titles) => "{line.who} changed the plan, and asked about {locale.list(titles)}."
    :accepted(title, terms) => "{line.who} accepted {title}: {terms_text(terms)}."
    :declined(title, reason) => with_reason("{line.who} declined {title}", reason)
    :offered(title, reason, offer) =>
      with_reason("{line.who} declined {title}, and offered {offer_text(offer)}", reason)
    :offer_withdrawn(title, reason) =>
      with_reason("{line.who} withdrew their offer, and still declines {title}", reason)
    :released => "{line.who} released the schedule."
    :taken_back => "The schedule was taken back from the family."
    :canceled => "{line.who} canceled the funeral."
  }
}

fn with_reason(deed: Str, reason: Str) -> Text {
  if reason.is_blank() { "{deed}." } else { "{deed}: “{reason}”" }
}
