// Opening the app on screens of different sizes, with touch or a mouse.
import test_tabs { BrowserTab, css, open_blank_tab }
import ./accounts { sign_in_by_form }
import ./friends { Friends }

// A touch screen gets larger words and buttons than a narrow window does.
pub table Device | width: Int | height: Int | is_touch: Bool {
  small_phone    | 360        | 740         | true
  phone          | 390        | 800         | true
  tablet         | 1024       | 768         | true
  narrow_window  | 390        | 800         | false
  wide_window    | 1280       | 800         | false
}

pub fn open_on(device: Device, address: Str, browser: Str = "tab") -> BrowserTab {
  tab = open_blank_tab(browser: browser)
  if device.is_touch { tab.add_touch_screen() }
  tab.resize(device.width, device.height)
  tab.visit(address)
  tab
}

// Signs this player in at the game, in a browser of their own.
pub fn game_on(device: Device, group: Friends, name: Str) -> BrowserTab {
  tab = open_on(device, group.game_address(), browser: name)
  sign_in_by_form(tab, name, "a-password")
  tab
}

// This goes by a phone's size.
pub fn is_on_screen(tab: BrowserTab, target: Str) -> Bool {
  tab.bounding_boxes(target).all(box => {
    box.x >= 0.0 and box.y >= 0.0 and box.x + box.width <= 390.0 and box.y + box.height <= 800.0
  })
}

pub fn is_playable(tab: BrowserTab) -> Bool {
  is_on_screen(tab, css(".sea, .turn p, .turn button, .countdown"))
}
