import server/scenarios
import ./funerals
import ./helpers/answers { accept, decline, seen_by }
import ./helpers/office
import ./main { play }

test "the history says who did what, newest first" with scenarios {
  play(() => {
    home = office.with_release()
    sexton = home.providers[3]
    terms = seen_by(sexton).value.terms
    accept(sexton)  // He already has, so this isn't news.
    decline(sexton, reason: "Frozen ground")
    home.revise(it => it.parts[3].timing.travel = 90)

    lines = home.dora.send(Server.funerals.recent_history(home.id))
    expect lines.map(line => copy line.who).join(" ")
      == "dora sexton sexton dora sexton vicar church cars dora"
    expect lines[..5].map(line => copy line.event) == [
      :revised(["Burial"]),
      :taken_back,
      :declined("Burial", "Frozen ground"),
      :released,
      :accepted("Burial", terms),
    ]
    expect lines[8].event is :sent
  })
}

test "the history is all kept, and the latest 200 lines are shown" with scenarios {
  play(() => {
    home = office.with_requests()
    for n in 1..=200 {
      provider = home.providers[n % 4]
      decline(provider, reason: "{n}")
      scenarios.wait(1s)
    }

    lines = home.dora.send(Server.funerals.recent_history(home.id))
    expect lines.size == 200 and lines[0].event == :declined("Hearse and cars", "200")
    expect scenarios.stored_rows("entries").size == 201
  })
}
