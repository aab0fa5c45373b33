// What the page tests share.
import test_tabs { BrowserTab, wait }
import ./audio/speaker { Cue, Speaker }

pub data SilentSpeaker {}

pub SilentSpeaker is Speaker {
  fn play(self, _cue: Cue) {}
  fn hush(self) {}
}

// Clicks each button in turn, and lets what it starts play out.
pub fn follow(tab: BrowserTab, buttons: [Str]) {
  for button in buttons {
    tab.click(button)
    wait(20s)
  }
}
