// Whether a dinner has its star, or can still earn it. Whichever of help and a win comes first
// settles that for good.
import json { Json }
import ./win { Win }

pub type Standing = unhelped | helped | starred
pub Standing is Json

pub type Event = asked_for_help | won(Win)

pub fn Standing.after(self, event: Event) -> Standing {
  claim (result == :starred) == (self == :starred or (self == :unhelped and event is :won(_)))
  claim result != :unhelped

  match event {
    _ if self != :unhelped => self
    :asked_for_help => :helped
    :won(_) => :starred
  }
}

// A record that can't be read may have said that the dinner was helped.
pub fn read(text: Str) -> Standing? { json.try_decode<Standing>(text) else Standing.helped }
