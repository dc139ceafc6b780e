// Draws the day to scale, with a bar for each part.
import ../../share/timetable { Span }
import ./wording { clock_time, span_text }

pub data Bar { title: Text, span: Span }

pub view DayChart(bars: List<Bar>) {
  begins = bars.map(bar => bar.span.begins).min() else return
  ends = bars.map(bar => bar.span.ends).max() else return

  <figure class="day-chart">
    <figcaption class="muted">
      <span>{clock_time(begins)}</span><span>{clock_time(ends)}</span>
    </figcaption>
    for i, bar in bars key i {
      <div class="lane" role="img" aria-label="{bar.title}, {span_text(bar.span)}">
        <small>{bar.title}</small>
        <div class="track">
          <div
            class="bar"
            style.left="{percent(bar.span.begins - begins, ends - begins)}%"
            style.width="{percent(bar.span.ends - bar.span.begins, ends - begins)}%"
          ></div>
        </div>
      </div>
    }
  </figure>
}

fn percent(minutes: Int, whole_day: Int) -> Int { minutes * 100 / whole_day }
