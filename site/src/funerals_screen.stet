// A director's list of funerals.
import ../../src/funerals
import ./layout { Shell }

view FuneralsScreen() at "/funerals" in Shell {
  live summaries = await Server.funerals.list()

  <h1>"Funerals"</h1>
  if @summaries.is_empty() { <p class="empty">"There are no funerals yet."</p> }
  for summary in @summaries { <p>{summary.name}</p> }
}
