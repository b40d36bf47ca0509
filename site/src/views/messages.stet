// The page's messages. The instrument can be scrolled to any part of the window, so they go above
// or below it, wherever there's more room.
import page
import widgets/toasts

pub view Messages() {
  var is_showing = false
  var window_height = Window.size().1
  var room_above = 0.0
  var room_below = 0.0

  task notice_messages {
    loop {
      @is_showing = page.exists(".toast")
      await Window.wait_for_match(".toast")
    }
  }

  task follow_window {
    loop {
      await Window.wait_for(["resize"])
      @window_height = Window.size().1
    }
  }

  task measure_room {
    run while @is_showing
    restart on @window_height

    await page.watch_rect(".instrument", found => {
      box = found else return
      (@room_above, @room_below) = (box.y, F64(@window_height) - box.y - box.height)
    })
  }

  <toasts.ToastList
    class.above={@room_above > @room_below}
    style.--room="{max(@room_above, @room_below)}px"
  />
}
