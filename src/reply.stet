// What the server sends: one JSON object on each line, whose "type" says which case it is.
import json { Json }

pub type Reply = ready | done(Summary) | error(Problem)
pub Reply is Json { tag = :member("type") }

pub data Summary { samples: Int }
pub data Problem { reason: Text }

pub fn Reply.line(self) -> Text { "{json.encode(self)}\n" }

pub fn error(reason: Str) -> Reply { :error(Problem { reason }) }
