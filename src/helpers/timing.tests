// When things happen in a scene.
import tasks
import server/scenarios { Call, set_disk_fault, wait }

// The calls arrive in this order, each before any has been answered, since the disk is slow.
// Returns the status of each reply.
pub fn race_in_order(racing: [Call]) -> List<Int> {
  set_disk_fault(:slow(500ms))
  statuses = tasks.map_index(racing.size, i => {
    wait(20ms * i)
    racing[i].send().status()
  })

  set_disk_fault(:ok)
  statuses
}
