// What a button on a crew's phone says. Unlike a Standing, that's never a move.
import ../../share/standing { Place, Standing }
import ../../src/reports { Choice }

pub type Press = free(at: Place) | busy | on_break | off_duty

pub table Press.choice(self) -> Choice {
  :free(at) => :free(at.id)
  :busy     => :busy
  :on_break => :on_break
  :off_duty => :off_duty
}

table Press.standing(self) -> Standing {
  :free(at) => :free(at)
  :busy     => :busy
  :on_break => :on_break
  :off_duty => :off_duty
}

pub fn Press.words(self) -> Text { @standing().words() }

// A post is known by its id, since it may have been renamed after the press.
pub fn Press.matches(self, standing: Standing) -> Bool {
  :free(pressed_at) = self else return @standing() == standing
  standing is :free(at) and at.id == pressed_at.id
}
