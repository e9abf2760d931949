// A crew's status as people see it, and the words that both the page and a refusal use for it.

pub data Place { key id: Text, name: Text }

pub type Standing =
  | off_duty
  | free(at: Place)
  | busy
  | on_break
  | moving(from: Place, to: Place)
  | returning(to: Place)

// A report or a request passes `revision` back, to say which status it was meant for.
pub data ShownCrew { key id: Text, name: Text, standing: Standing, since: Moment?, revision: Int }

// These words can follow "Medic 1 is".
pub fn Standing.words(self) -> Text {
  match self {
    :off_duty => "off duty"
    :free(at) => "free at {at.name}"
    :busy => "busy"
    :on_break => "on a break"
    :moving(_, to) => "moving to {to.name}"
    :returning(to) => "returning to {to.name}"
  }
}

pub fn Standing.destination(self) -> Place? {
  match self {
    :moving(_, to) | :returning(to) => to
    :off_duty | :free(_) | :busy | :on_break => none
  }
}

// The post that the crew is at, or is on its way to.
pub fn Standing.post(self) -> Place? {
  if self is :free(at) { at } else { @destination() }
}
