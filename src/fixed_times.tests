// A day that's built round fixed times. `office.booked_times` has the times that most start from.
import server/scenarios
import ../share/plan { at }
import ./family
import ./funerals
import ./helpers/accounts { signed_in }
import ./helpers/mailbox { mail_after, to }
import ./helpers/office { book, booked_times }
import ./main { play }

with scenarios

test "fixing a part where it is asks nobody, and fixing it elsewhere builds the day round it" {
  play(() => {
    home = office.with_five_parts()
    home.agree()
    expect mail_after(() => home.revise(it => it.parts[1].timing.fixed_at = at(10, 40))).is_empty()
    expect home.overview().status is :released

    home.revise(book)
    expect home.asked() == booked_times
    expect home.dora.send(Server.funerals.list())[0].start == at(10, 20)
    home.everyone_accepts()
    home.release()
    expect signed_in("fay").send(Server.family.funerals())[0].news is :released(schedule)
      and schedule.items.size == 4
      and schedule.items[1].titles == ["Service", "Officiant"]
      and (schedule.items[1].span.begins, schedule.items[1].span.ends) == (660, 720)
  })
}

test "more travel to the first fixed part moves only what's before it" {
  play(() => {
    home = office.booked()
    expect mail_after(() => home.revise(it => it.parts[1].timing.travel = 25))
      == [to("cars", :asked), to("fay", :taken_back)]
    expect home.asked() == ["cars 10:05-10:35"]
  })
}

test "more travel to a later fixed part uses up the minutes to spare, and no more" {
  play(() => {
    home = office.booked()
    expect mail_after(() => home.revise(it => it.parts[3].timing.travel = 60)).is_empty()
    expect home.dora.send(home.revising(it => it.parts[3].timing.travel = 61)) fails e
      and e.message == "“Burial” can't be reached by its fixed time. It's 1 minute short."
    expect home.overview().status is :released
  })
}

test "a freed part runs on from the one before, and freeing the last keeps the start" {
  play(() => {
    home = office.booked()
    home.revise(it => it.parts[3].timing.fixed_at = none)
    expect home.asked() == ["sexton 12:20-12:50", "hall 13:05-15:05"]
    expect mail_after(() => home.revise(it => it.parts[1].timing.fixed_at = none)).is_empty()
    expect home.asked() == ["sexton 12:20-12:50", "hall 13:05-15:05"]
    expect home.overview().plan.start == at(10, 20)
  })
}

test "when the first fixed part is freed, the day is built back from the next" {
  play(() => {
    home = office.booked()
    home.revise(it => {
      it.parts[1].timing.fixed_at = none
      it.parts[2].timing.length = 75
    })

    expect home.asked() == ["cars 10:45-11:15", "church 11:25-12:25", "vicar 11:25-12:40"]
    expect home.overview().bookings[3..].all(it => it.answer == :accepted)
  })
}

test "a day can begin or end at midnight, but can't cross it" {
  play(() => {
    home = office.with_five_parts()
    home.revise(it => it.parts[1].timing.fixed_at = at(0, 40))
    expect home.overview().bookings[0].span.begins == 0
    expect home.revise(it => it.parts[1].timing.fixed_at = at(0, 39)) fails e
      and "{e}".contains("the day before")
    home.revise(it => it.parts[1].timing.fixed_at = at(19, 55))
    expect home.overview().bookings[4].span.ends == 24 * 60
    expect home.revise(it => it.parts[1].timing.fixed_at = at(19, 56)) fails e
      and "{e}".contains("past midnight")
  })
}

test "a fixed time moves with its part, so an order that can't keep it is refused" {
  play(() => {
    home = office.booked()
    told = mail_after(() => {
      moving = home.revising(it => {
        burial = it.parts.remove(3)
        it.parts.insert(1, burial)
      })

      expect home.dora.send(moving) fails e
        and e.message == "“Service” can't be reached by its fixed time. It's 160 minutes short."
    })

    expect told.is_empty() and home.overview().status is :released
  })
}

test "a start that's sent while a part is fixed counts for nothing" {
  play(() => {
    home = office.booked()
    expect mail_after(() => home.revise(it => it.start = at(8))).is_empty()
    expect home.overview().plan.start == at(10, 20)
  })
}

// No value of the type can say this, so the call's JSON is edited.
test "a part that begins together with another can't be sent with a fixed time" {
  play(() => {
    home = office.booked()
    var call = home.revising(it => it.parts[3].timing.travel = 21)
    call.body =
      call.body.replace(`"travel":21,"is_alongside":false`, `"travel":21,"is_alongside":true`)
    expect home.dora.send(call) fails e and e.message.contains("can't have a fixed time")
  })
}
