// A family for the scenes to share.
import calls { Edit }
import server/scenarios { TestClient }
import ./chat
import ./chat { MessageText }
import ./people { invited }
import ./versions
import ./versions { VersionText }

// Dan is learning, and Mama is the elder.
pub data Family { dan: TestClient, bisi: TestClient, tunde: TestClient, mama: TestClient }

pub fn gather() -> Family {
  Family {
    dan: invited("Dan", :learner),
    bisi: invited("Bisi", :relative),
    tunde: invited("Tunde", :relative),
    mama: invited("Mama", :elder),
  }
}

// Returns the message's id.
pub fn write(author: TestClient, text: MessageText) -> Text { author.send(Server.chat.send(text)) }

pub fn retype(relative: TestClient, id: Str, text: VersionText) {
  shown = relative.send(Server.versions.retyping(id))
  _ = relative.send(Server.versions.save(id, Edit.of(shown.my_version else shown.message, text)))
}
