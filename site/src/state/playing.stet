// Play, which steps by itself until the teacher takes over.
import ./desk
import ./saved

const time_per_step = 1100ms

pub var is_on = false

pub fn play_or_pause() { @is_on = not @is_on }

pub fn pause() { @is_on = false }

// Playing goes on to the next sweep, so that there's time to look at what was freed.
task play {
  run while @is_on

  loop {
    // Going forward by the desk would count as the teacher taking over.
    saved.save(desk.one_further())
    if desk.collector.phase == :swept { break }
    await sleep(time_per_step)
  }

  pause()
}
