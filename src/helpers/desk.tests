// What a dispatcher reads and does, on the board and in the log.
import test_tabs { BrowserTab, css }
import server/scenarios { TestClient }
import ../board { Level }
import ../history

pub fn districts_at(desk: BrowserTab, level: Level) -> List<Text> {
  desk.texts(css("section.level-{level.name} strong"))
}

// The moves that are in `part` of the page, in order.
pub fn moves_in(desk: BrowserTab, part: Str) -> List<Text> {
  (benefits, drives) = (desk.texts(css("{part} .benefit b")), desk.texts(css("{part} .drive b")))
  var moves = List<Text>()
  for i, title in desk.texts(css("{part} .title h3, {part} .plan strong")) {
    moves.push("{title}, {benefits[i]}, {drives[i]}")
  }

  moves
}

pub fn suggested(desk: BrowserTab) -> List<Text> { moves_in(desk, ".moves") }

pub fn open_request(desk: BrowserTab, crew: Str, post: Str) {
  desk.click("Move {crew}")
  desk.click("Request {crew} to {post}")
}

pub fn latest_words(dispatcher: TestClient) -> List<Text> {
  dispatcher.send(Server.history.latest()).map(line => "{line.crew} {line.what}")
}
