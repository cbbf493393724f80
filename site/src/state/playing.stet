// The Play button, which steps along the open route by itself.
import ./desk

const time_per_step = 1800ms

pub live is_on = desk.mode == :playing

// Playing from the end starts again from the beginning.
pub fn toggle() {
  was_on = @is_on
  desk.interrupt()
  if was_on { return }
  if desk.book.is_at_end() { desk.rewind_to(0) } else { desk.advance() }
  play_unless_at_end()
}

pub fn pause() {
  if @is_on { desk.set_mode(:idle) }
}

task play_on {
  run while @is_on

  loop {
    await sleep(time_per_step)
    desk.advance()
    play_unless_at_end()
  }
}

fn play_unless_at_end() {
  desk.set_mode(if desk.book.is_at_end() { :idle } else { :playing })
}
