// Short ways to write the values that tests need.
import time { Date }
import ./events { Event }
import ./matters { Matter, Milestone, Phrase }
import ./names { Id }

pub fn date(text: Str) -> Date { Date.parse(text) else panic("a test has a bad date") }

pub fn phrase(text: Str) -> Phrase { Phrase.read(text) else panic("a test has a bad phrase") }

pub fn matter(text: Str) -> Matter { Matter.read(text) else panic("a test has a bad matter") }

pub fn ending(of: Str) -> Milestone { Milestone { matter: matter(of), action: phrase("ended") } }

// An event that says when a matter ended. An empty `on` or `corrects` means none.
pub fn ended(id: Str, of: Str, on: Str, corrects: Str = "") -> Event {
  Event { id, milestone: ending(of), date: Date.parse(on), corrects: Id.of(corrects) }
}
