// A director's list of funerals.
import ../../src/account
import ../../src/funerals
import ./layout { Layout }

view Home() at "/" in Layout {
  live me = await Server.account.me()

  <a href="/account">{@me.contact.name}</a>
  <button on.click={Server.sign_out("/")}>"Sign out"</button>
}

view FuneralsScreen() at "/funerals" in Layout {
  live summaries = await Server.funerals.list()

  <h1>"Funerals"</h1>
  if @summaries.is_empty() { <p class="empty">"There are no funerals yet."</p> }
  for summary in @summaries { <p>{summary.name}</p> }
}
