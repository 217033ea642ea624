// How wide the window is, since that decides how many days of the tick chart go side by side.

pub var width = Window.size().0

// This is also where views/month.css turns the days into a list.
pub live is_narrow = @width < 1000

task follow_the_window {
  loop {
    await Window.wait_for(["resize"])
    @width = Window.size().0
  }
}
