// When things happen in a scene.
import tasks
import time
import server/scenarios { Call, move_clock, set_disk_fault, wait }

// Sets the clock to that time on that day of March, where clocks are `offset` from UTC.
pub fn skip_to(day: Int, clock_time: Str = "00:00:00", offset: Str = "Z") {
  moment =
    time.parse("2027-03-{day.zero_pad(2)}T{clock_time}{offset}") else panic("that isn't a time")
  move_clock(moment - Clock.now())
}

// The calls arrive in this order, each before any has been answered, since the disk is slow.
// Returns the status of each reply.
pub fn race_in_order(racing: [Call]) -> List<Int> {
  set_disk_fault(:slow(500ms))
  statuses = tasks.map_index(racing.size, i => {
    wait(20ms * i)
    racing[i].send().status()
  })

  set_disk_fault(:ok)
  statuses
}
